// One quilt.
import ../../src/account
import ../../src/quilts
import ./frame { Shell }
import ./patchwork { QuiltPicture }
import ./quilts_screen { Standing }

view QuiltScreen(id: Text) at "/quilts/{id}" in Shell {
  live me = await Server.account.as_member()
  live quilt = await Server.quilts.one(id)

  <title>{@quilt.name}</title>
  <main class="flow">
    <header>
      <hgroup><h1>{@quilt.name}</h1><Standing quilt={@quilt}/></hgroup>
      if @me.is_coordinator {
        <a class="button" href="/quilts/{id}/plan">"Size and rows"</a>
      }
    </header>
    <QuiltPicture layout={@quilt.layout}/>
  </main>
}

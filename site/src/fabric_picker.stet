// A field in which to choose one of the circle's fabrics by sight, or add one that's missing.
import editing { Draft }
import widgets/menus
import ../../share/cloth { FabricId }
import ../../src/fabrics { ListedFabric }
import ./swatches { Swatch }

pub view FabricPicker(
  title: Str,
  stash: List<ListedFabric>,
  edit choice: Draft<FabricId>,
  on.missing,
) {
  live chosen = stash.first_where(fabric => fabric.id == @choice.value())

  <div class="fabric-picker">
    <span aria-hidden="true">{title}</span>
    <menus.Select aria-label={title} popup_class="fabric-options" form-part={edit @choice}>
      view label() {
        if @chosen is some(fabric) {
          <Swatch fabric_id={fabric.id}/>
          <span>{fabric.cloth.name}</span>
        } else {
          <span class="muted">"Choose…"</span>
        }
      }
      for fabric in stash {
        <menus.Option selected={fabric.id == @choice.value()} on.click={@choice.set(fabric.id)}>
          <Swatch fabric_id={fabric.id}/>
          {fabric.cloth.name}
        </menus.Option>
      }
      <menus.Option selected={false} on.click={on.missing()}>"Add a new fabric…"</menus.Option>
    </menus.Select>
  </div>
}

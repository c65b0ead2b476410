// Fields in which to choose one of the circle's fabrics by sight.
import editing { Draft }
import page
import widgets/menus
import ../../share/cloth { FabricId }
import ../../src/fabrics { ListedFabric }
import ./stash { fabric_name }
import ./swatches { Swatch }

// A part of a form, which also offers to add a fabric that's missing. `saved` is what the part
// has now, in a block that's being corrected.
pub view FabricPicker(
  title: Str,
  stash: List<ListedFabric>,
  edit choice: Draft<FabricId>,
  saved: FabricId?,
  on.missing,
) {
  var id = page.uuid()

  <FabricSelect
    id="picker-{@id}"
    title={title}
    stash={stash}
    chosen_id={@choice.value()}
    on.choose={@choice.set(value)}
    form-part={edit @choice}
  >
    <menus.Option selected={false} on.click={on.missing()}>"Add a new fabric…"</menus.Option>
    view after() {
      if saved is some(saved_id) {
        <SavedName
          stash={stash}
          choice={edit @choice}
          saved={saved_id}
          on.focus={Window.focus("picker-{@id}")}
        />
      }
    }
  </FabricSelect>
}

// If someone else changes a part, its form quotes the new value, which here would be a number. But
// where the part's last field is a select, it quotes the option's text. So this is one that nobody
// sees or uses. The form gives it the focus along with the message.
view SavedName(
  stash: List<ListedFabric>,
  edit choice: Draft<FabricId>,
  saved: FabricId,
  ...select,
) {
  <select
    aria-label="Saved fabric"
    class="sr-only"
    tabindex="-1"
    aria-hidden="true"
    value={edit @choice}
    ...
  >
    <option value="{saved}">{fabric_name(stash, saved)}</option>

    // A form isn't sent while a select has no option for its value.
    if @choice.value() is some(chosen) and chosen != saved { <option value="{chosen}"></option> }
  </select>
}

// `children` are more options, which go after the fabrics. `after` goes below the menu.
pub view FabricSelect(
  title: Str,
  stash: List<ListedFabric>,
  chosen_id: FabricId?,
  on.choose: FabricId,
  children: view() = view() {},
  after: view() = view() {},
  ...button,
) {
  live chosen = stash.first_where(fabric => fabric.id == chosen_id)

  <div class="fabric-picker">
    <span aria-hidden="true">{title}</span>
    <menus.Select aria-label={title} popup_class="fabric-options" ...>
      view label() {
        if @chosen is some(fabric) {
          <Swatch fabric_id={fabric.id}/>
          <span>{fabric.cloth.name}</span>
        } else {
          <span class="muted">"Choose…"</span>
        }
      }
      for fabric in stash {
        <menus.Option selected={fabric.id == chosen_id} on.click={on.choose(fabric.id)}>
          <Swatch fabric_id={fabric.id}/>
          {fabric.cloth.name}
        </menus.Option>
      }
      children()
    </menus.Select>
    after()
  </div>
}

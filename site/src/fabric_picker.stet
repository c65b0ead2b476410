// Fields in which to choose one of the circle's fabrics by sight.
import editing { Draft }
import widgets/menus
import ../../share/cloth { FabricId }
import ../../src/fabrics { ListedFabric }
import ./swatches { Swatch }

// A part of a form, which also offers to add a fabric that's missing.
pub view FabricPicker(
  title: Str,
  stash: List<ListedFabric>,
  edit choice: Draft<FabricId>,
  on.missing,
) {
  <FabricSelect
    title={title}
    stash={stash}
    chosen_id={@choice.value()}
    on.choose={@choice.set(value)}
    form-part={edit @choice}
  >
    <menus.Option selected={false} on.click={on.missing()}>"Add a new fabric…"</menus.Option>
  </FabricSelect>
}

// `children` are more options, which go after the fabrics.
pub view FabricSelect(
  title: Str,
  stash: List<ListedFabric>,
  chosen_id: FabricId?,
  on.choose: FabricId,
  children: view() = view() {},
  ...button,
) {
  live chosen = stash.first_where(fabric => fabric.id == chosen_id)

  <div class="fabric-picker">
    <span aria-hidden="true">{title}</span>
    <menus.Select aria-label={title} popup_class="fabric-options" ...>
      view label() {
        if @chosen is some(fabric) {
          <Swatch fabric_id={fabric.id}/>
          <span>{fabric.cloth.name}</span>
        } else {
          <span class="muted">"Choose…"</span>
        }
      }
      for fabric in stash {
        <menus.Option selected={fabric.id == chosen_id} on.click={on.choose(fabric.id)}>
          <Swatch fabric_id={fabric.id}/>
          {fabric.cloth.name}
        </menus.Option>
      }
      children()
    </menus.Select>
  </div>
}

// The screens that add a paper and edit one.
import drafts
import editing { Draft }
import router
import text_search
import widgets/combobox { MultiSelect, Option }
import ../../share/prefectures { all_of_japan, is_prefecture }
import ../../src/papers { PaperDetails }
import ../../src/regions
import ./forms { Field, FormButtons }
import ./layout { Shell }
import ./region_map { JapanMap }

view NewPaperScreen() at "/papers/new" in Shell {
  live all_regions = await Server.regions.list()
  var draft = Draft<PaperDetails>.blank()

  <title>"A new paper"</title>
  <h1>"A new paper"</h1>
  <form
    class="paper-form"
    edits={edit @draft}
    key={1}
    on.submit={
      id = await Server.papers.add(form)
      router.push("/papers/{id}")
    }
  >
    <drafts.Autosave name="paper"/>
    <PaperFields paper={edit @draft} all_regions={@all_regions}/>
    <FormButtons submit="Add paper" on.cancel={router.push("/papers")}/>
  </form>
}

view EditPaperScreen(id: Text) at "/papers/{id}/edit" in Shell {
  live paper = await Server.papers.profile(id)
  live all_regions = await Server.regions.list()
  var draft = Draft.of(@paper.details)

  <title>"Edit {@paper.details.name}"</title>
  <h1>"Edit {@paper.details.name}"</h1>
  <form
    class="paper-form"
    edits={edit @draft}
    key={id}
    on.submit={
      await Server.papers.update(id, form)
      router.push("/papers/{id}")
    }
  >
    <drafts.Autosave name="paper"/>
    <PaperFields paper={edit @draft} all_regions={@all_regions}/>
    <RegionsField label="Moving into" selected={edit @draft.moving_into} all_regions={@all_regions}>
      "For a new region where another paper has already had some of the same puzzles. Each puzzle that's confirmed from now on counts as having gone there, even if the paper later leaves."
    </RegionsField>
    <FormButtons submit="Save" on.cancel={router.push("/papers/{id}")}/>
  </form>
}

view PaperFields(edit paper: Draft<PaperDetails>, all_regions: List<Text>) {
  live selected = @paper.regions.value() else []

  fn toggle(region: Text) {
    @paper.regions.set(
      if @selected.has(region) {
        @selected.filter(it => it != region)
      } else {
        @selected + [region]
      }
    )
  }

  fn go_national() {
    @paper.regions.set(all_of_japan() + @selected.filter(region => not is_prefecture(region)))
  }

  <Field label="Name" value={edit @paper.name} required/>
  <RegionsField label="Circulates in" selected={edit @paper.regions} all_regions={all_regions}>
    "Type a region, or press it on the map. "
    <button type="button" class="link" on.click={go_national()}>"Choose all of Japan"</button>
  </RegionsField>
  <JapanMap label="Prefectures">
    view tile(region) {
      // The field above does the same job for a keyboard, without 47 stops.
      <button
        type="button"
        class="plain tile"
        class.covered={@selected.has(region)}
        tabindex="-1"
        aria-pressed={@selected.has(region)}
        on.click={toggle(region)}
      >
        {region}
      </button>
    }
  </JapanMap>
}

view RegionsField(
  label: Str,
  edit selected: Draft<List<Text>>,
  all_regions: List<Text>,
  children: view(),
) {
  var typed = ""

  <div form-part={edit @selected}>
    <span class="field-name">{label}</span>
    <MultiSelect
      aria-label={label}
      chosen={options(@selected.value() else [])}
      options={options(all_regions.filter(region => text_search.contains(region, @typed)))}
      on.search={@typed = value}
      on.change={@selected.set(value.map(option => option.value))}
    />
    <small class="hint">children()</small>
  </div>
}

fn options(names: [Text]) -> List<Option> { names.map(name => Option { value: name, label: name }) }

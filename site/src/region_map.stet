// Japan as a grid of tiles, with one for each prefecture.
import ../../share/prefectures { Prefecture, all_of_japan, is_prefecture }

// `tile` draws one prefecture, given its name.
pub view JapanMap(label: Str, tile: view(Text)) {
  <div class="japan-scroller">
    <div class="japan" role="group" aria-label={label}>
      for prefecture in Prefecture.all {
        <div style.grid-column="{prefecture.column}" style.grid-row="{prefecture.row}">
          tile(prefecture.label)
        </div>
      }
    </div>
  </div>
}

pub view RegionMap(label: Str, regions: List<Text>, moving_into: List<Text> = []) {
  <JapanMap label={label}>
    view tile(region) {
      <span class="tile" class.covered={regions.has(region)} class.moving={moving_into.has(region)}>
        {region}
      </span>
    }
  </JapanMap>

  abroad = (regions + moving_into).filter(region => not is_prefecture(region))

  if not abroad.is_empty() { <p class="muted">"Abroad: {abroad.join(", ")}"</p> }
}

// Lists the regions, without spelling out a national paper's 47 prefectures.
pub fn region_list(regions: [Text]) -> Text {
  if not all_of_japan().all(prefecture => regions.has(prefecture)) { return regions.join(", ") }
  var parts = regions.filter(region => not is_prefecture(region))
  parts.insert(0, "all of Japan")
  parts.join(", ")
}

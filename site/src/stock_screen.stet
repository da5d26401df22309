// How the stock of each kind stands.
import icons { Icon }
import ../../src/stock { KindStock, Level }
import ./badges { DifficultyMark, HealthBadge }
import ./kind_forms { EditKindDialog, NewKindDialog }
import ./layout { Shell }

view StockScreen() at "/stock" in Shell {
  live outlook = await Server.stock.outlook()
  var is_adding = false

  <title>"Stock"</title>
  <header>
    <hgroup>
      <h1>"Stock"</h1>
      <p>"The fresh puzzles that will be left once every open run is confirmed, nearest first."</p>
    </hgroup>
    <button class="primary" on.click={@is_adding = true}>
      <Icon name={icons.plus}/>"New kind"
    </button>
  </header>
  if @outlook.is_empty() {
    <p class="empty">"Add the kinds of puzzle that you offer, such as sudoku or kakuro."</p>
  } else {
    <p class="legend">
      <span><i class="left"></i>"Left"</span>
      <span><i class="wanted"></i>"Needed by open runs"</span>
      <span><i class="reserve"></i>"The kind's reserve"</span>
    </p>
  }
  <div class="kinds">
    for kind in @outlook { <KindCard kind={kind}/> }
  </div>
  if @is_adding { <NewKindDialog on.close={@is_adding = false}/> }
}

view KindCard(kind: KindStock) {
  live worst = kind.levels.map(level => level.health).max_by(health => Int(health)) else :ample
  live scale = max(kind.levels.map(level => level.fresh).max() else 0, kind.details.reserve * 2 + 1)
  var is_editing = false

  <article class="card stack kind">
    <div class="row">
      <h2><a href="/catalog?filter=kind:{kind.id}">{kind.details.name}</a></h2>
      <HealthBadge health={@worst}/>
      <button
        class="ghost icon small end"
        aria-label="Edit {kind.details.name}"
        on.click={@is_editing = true}
      >
        <Icon name={icons.pencil}/>
      </button>
    </div>
    for level in kind.levels {
      <div class="stock-level {level.health.name}">
        <DifficultyMark difficulty={level.difficulty}/>
        <Gauge level={level} reserve={kind.details.reserve} scale={@scale}/>
        <strong>{verdict(level)}</strong>
        <small>"{level.fresh} fresh now · {level.reusable} reusable"</small>
      </div>
    }
    if @is_editing {
      <EditKindDialog id={kind.id} details={kind.details} on.close={@is_editing = false}/>
    }
  </article>
}

// `scale` is how many puzzles the whole width stands for.
view Gauge(level: Level, reserve: Int, scale: Int) {
  <div class="gauge" aria-hidden="true">
    <i class="wanted" style.width="{level.fresh * 100 / scale}%"></i>
    <i class="left" style.width="{level.fresh_left * 100 / scale}%"></i>
    <i class="reserve" style.left="{reserve * 100 / scale}%"></i>
  </div>
}

pub fn verdict(level: Level) -> Text {
  if level.shortfall > 0 { "{level.shortfall} short" } else { "{level.fresh_left} left" }
}

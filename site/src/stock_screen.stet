// The kinds of puzzle.
import icons { Icon }
import ../../src/kinds
import ./kind_forms { NewKindDialog }
import ./layout { Shell }

view StockScreen() at "/stock" in Shell {
  live all_kinds = await Server.kinds.list()
  var is_adding = false

  <title>"Stock"</title>
  <header>
    <h1>"Stock"</h1>
    <button class="primary" on.click={@is_adding = true}>
      <Icon name={icons.plus}/>"New kind"
    </button>
  </header>
  for kind in @all_kinds { <article class="card kind"><h2>{kind.name}</h2></article> }
  if @is_adding { <NewKindDialog on.close={@is_adding = false}/> }
}

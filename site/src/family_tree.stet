// A plant's ancestors, with each generation to the right of the one that it gave rise to.
import ../../src/lineage { Forebear }
import ./shares { Strip }

pub view FamilyTree(tree: [Forebear]) { <div class="tree"><Branch tree={tree} slot={1}/></div> }

view Branch(tree: [Forebear], slot: Int) {
  <div class="branch">
    if tree.first_where(it => it.slot == slot) is some(forebear) {
      <KnownPlant tree={tree} forebear={forebear}/>
      if forebear.has_parents {
        <div class="parents">
          <Branch tree={tree} slot={2 * slot}/>
          <Branch tree={tree} slot={2 * slot + 1}/>
        </div>
      }
    } else {
      <div class="forebear nobody"><strong>"Unknown"</strong><small>{side(slot)}</small></div>
    }
  </div>
}

view KnownPlant(tree: [Forebear], forebear: Forebear) {
  is_repeated = tree.count(it => it.original_id == forebear.original_id) > 1

  <a class="forebear" class.repeated={is_repeated} href="/plants/{forebear.plant.id}">
    <strong>{forebear.plant.name}</strong>
    <small>{caption(forebear)}</small>
    if forebear.source is some(source) { <small>"Cutting of {source.name}"</small> }
    <Strip shares={forebear.shares}/>
  </a>
}

fn side(slot: Int) -> Text {
  if slot % 2 == 0 { "Seed" } else { "Pollen" }
}

fn caption(forebear: Forebear) -> Text {
  if forebear.slot == 1 { return "This plant" }
  if forebear.is_founder { "{side(forebear.slot)} · founder" } else { side(forebear.slot) }
}

// A plant's ancestors, with each generation to the right of the one that it gave rise to.
import ../../src/lineage { Forebear }
import ./shares { Strip }

pub view FamilyTree(tree: [Forebear]) { <div class="tree"><Branch tree={tree} slot={1}/></div> }

view Branch(tree: [Forebear], slot: Int) {
  forebear = tree.first_where(it => it.slot == slot) else return
  is_repeated = tree.count(it => it.original_id == forebear.original_id) > 1

  <div class="branch">
    <a class="forebear" class.repeated={is_repeated} href="/plants/{forebear.plant.id}">
      <strong>{forebear.plant.name}</strong>
      <small>{caption(forebear)}</small>
      if forebear.source is some(source) { <small>"Cutting of {source.name}"</small> }
      <Strip shares={forebear.shares}/>
    </a>
    if tree.any(it => it.slot == 2 * slot) {
      <div class="parents">
        <Branch tree={tree} slot={2 * slot}/>
        <Branch tree={tree} slot={2 * slot + 1}/>
      </div>
    }
  </div>
}

fn caption(forebear: Forebear) -> Text {
  if forebear.slot == 1 { return "This plant" }
  side = if forebear.slot % 2 == 0 { "Seed" } else { "Pollen" }
  if forebear.is_founder { "{side} · founder" } else { side }
}

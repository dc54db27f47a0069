import ./fixtures { galley, waits, with_rye_waiting }
import ./race { Move }

fn scene_after(moves: [Move], kitchen: Kitchen = galley()) -> Scene {
  scene_of(with_rye_waiting(moves, kitchen: kitchen), kitchen)
}

test "it matters what was eaten, but not in what order" {
  scene = scene_after([:eat(:oats), :eat(:jam)])
  expect scene == scene_after([:eat(:jam), :eat(:oats)])
  expect scene != scene_after([:eat(:oats), :eat(:flour)])
}

test "the food in a stage that you've both passed doesn't matter" {
  expect scene_after([:eat(:crumbs), :wait, :cling, :spill(:rack)])
    == scene_after([:eat(:oats), :wait, :wait, :spill(:rack)])
}

test "only the ripest dab under a lid matters" {
  first = scene_after([:eat(:flour), :smear, :wait])
  expect first == scene_after([:eat(:flour), :smear, :smear])
  expect first != scene_after([:eat(:flour), :wait, :smear])

  tinless = Kitchen { ..galley(), tins: [] }
  expect scene_after([:eat(:flour), :smear], tinless) == scene_after([:eat(:flour), :wait], tinless)
}

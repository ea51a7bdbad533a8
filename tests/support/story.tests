// A sample history, which has every kind of change.

import ./world { Change, Design, Shape, World, save }

// This shares, replaces, overfills the disk, repacks, and goes through both halves of the journal.
pub fn story() -> List<Change> {
  [
    save(:a, 2, 1),
    save(:b, 2, 2),
    save(:c, 1, 1),
    save(:d, 4, 1),
    save(:e, 5, 1),
    save(:b, 0, 1),
    :delete([:a]),
    :delete([:b, :d]),
    save(:a, 3, 1),
    save(:e, 1, 2),
    :delete([:c]),
    :compact,
    :save_all([(:a, Design { artwork: 1, slogan: 2 }), (:e, Design { artwork: 3, slogan: 2 })]),
    :delete([:a]),
    :save_from(:e, Design { artwork: 4, slogan: 2 }, 700),
    :save_all([
      (:long, Design { artwork: 7, slogan: 0 }),
      (:empty, Design { artwork: 6, slogan: 0 }),
    ]),
    save(:longer, 0, 2),
    :delete([:long, :e]),
    :rename(:empty, :long),
    :rename(:longer, :a),
  ]
}

pub fn world_before_step(step: Size, shape: Shape = :usual) -> World {
  World.after(story()[..step], shape)
}

// Plays random seasons against the real server, and compares it at each step with a plain model.
// Anyone may try any step, and the model says whether they're refused. The steps, the comparisons
// and the model are in the other season_ files.
import random
import server/scenarios
import ../share/decisions { Decision }
import ../share/status { Status }
import ./main { play }
import ./season_comparisons {
  compare_block_pallets, compare_blocks, compare_holds, compare_loads, compare_pallets,
  compare_records, compare_statements,
}
import ./season_load_steps { take_step_with_loads }
import ./season_model { Person }
import ./season_player { Season }
import ./season_steps { take_step }
import ./testing/exporter { set_up }

test "the server agrees with a plain model through a random season" with scenarios {
  set_time_limit(5m)
  seed: u64 = each(1, 2, 3, 4, 5, 6)
  play(() => {
    var season = Season { firm: set_up(), rng: random.new(seed) }
    for step in 1..=260 {
      take_step(edit season)
      compare_pallets(edit season)
      for person in [Person.pat, :gina, :hemi] {
        compare_holds(season, person)
        compare_blocks(season, person)
        if step % 4 == 0 { compare_block_pallets(edit season, person) }
      }

      if step % 20 == 0 { compare_records(season) }
    }

    steps: List<Text> = [
      "spray", "queried", "upheld", "struck_out", "hand_over", "pack", "ship", "redirect",
      "correct", "follow_up", "outgrown", "shared", "mailed",
    ]
    wanted = steps + Decision.all.map(it => Text(it.name)) + Status.all.map(it => Text(it.name))
    expect wanted.filter(name => not season.reached.has(name)) == []
  })
}

test "the server agrees with a plain model through a random season of consignments" with scenarios {
  set_time_limit(5m)
  seed: u64 = each(1, 2, 3, 4)
  play(() => {
    var season = Season { firm: set_up(), rng: random.new(seed) }
    for step in 1..=360 {
      take_step_with_loads(edit season)
      compare_loads(edit season)
      if step % 4 == 0 {
        compare_pallets(edit season)
        for person in [Person.pat, :gina] {
          compare_holds(season, person)
          compare_block_pallets(edit season, person)
        }
      }

      if step % 40 == 0 {
        compare_records(season)
        compare_statements(season)
      }
    }

    wanted: List<Text> = [
      "open", "rebook", "load", "unload", "depart", "reissue", "divert", "follow_up_load",
      "taken_out", "valid", "not_valid", "misnamed",
    ]
    expect wanted.filter(name => not season.reached.has(name)) == []
  })
}

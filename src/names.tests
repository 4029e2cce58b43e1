import calls { Edit }
import server/scenarios
import ./blocks
import ./main { play }
import ./picking
import ./records { Name }
import ./waits { Axis, Sheet }
import ./testing/exporter { Exporter, set_up }
import ./testing/values { hayward }

type Place = market | product | orchard | block

// Each of these reads as "Te Puke" on a screen.
fn lookalikes() -> List<Text> {
  var found: List<Text> = ["Te Puke", "TE PUKE"]
  for space in [" ", "\t", "\n", "\u{a0}", "\u{2009}", "\u{3000}"] {
    found += ["{space}Te Puke", "Te Puke{space}", "Te{space}Puke", "Te {space}Puke"]
  }

  for unseen in ["\u{ad}", "\u{200b}", "\u{200e}", "\u{2060}", "\u{feff}"] {
    found += ["{unseen}Te Puke", "Te Pu{unseen}ke", "Te {unseen} Puke", "Te Puke{unseen}"]
  }

  found
}

fn details_named(firm: Exporter, place: Place, name: Name) -> blocks.Details {
  if place is :orchard {
    hayward(name, "A", firm.gina_id)
  } else {
    hayward("A", name, firm.gina_id)
  }
}

fn axis_of(place: Place) -> Axis {
  if place is :market { :market } else { :product }
}

fn add_named(firm: Exporter, place: Place, name: Name) -> Text {
  firm.officer.send(match place {
    :market | :product => Server.waits.add(axis_of(place), name)
    :orchard | :block => Server.blocks.add(details_named(firm, place, name))
  })
}

fn rename(firm: Exporter, place: Place, id: Str, name: Name) {
  if place is :orchard | :block {
    seen = firm.officer.send(Server.picking.one_block(id)).details
    _ = firm.officer.send(Server.blocks.update(id, Edit.of(seen, details_named(firm, place, name))))
    return
  }

  all = firm.officer.send(Server.waits.whole_table())
  listed = (all.markets + all.products).first_where(it => it.id == id) else panic("it was added")
  change = Edit.of(listed.sheet, Sheet { ..listed.sheet, name })
  _ = firm.officer.send(Server.waits.update(axis_of(place), id, change))
}

test "no two markets, products or blocks read the same, by adding or by renaming" with scenarios {
  place = each(Place.all)
  play(() => {
    firm = set_up()
    (first, other) = (add_named(firm, place, "Te Puke"), add_named(firm, place, "Katikati"))
    for lookalike in lookalikes() {
      name = Name.of(lookalike) else panic("it's short")
      expect add_named(firm, place, name) fails e and e.message.contains("already")
      expect rename(firm, place, other, name) fails e and e.message.contains("already")
    }

    // Names that can be told apart are still allowed, as is putting right one's own.
    for name in [Name("TePuke"), "Te Pūke", "Te Puke 2"] { _ = add_named(firm, place, name) }
    rename(firm, place, first, "te puke")
  })
}

import ./fixtures { asked, sound_by_sound }

fn reloaded(archive: Archive) -> Archive {
  Archive.read(json.encode(archive)) else panic("it can't be read back")
}

fn wordings(archive: Archive, charge: Charge) -> List<Text> {
  archive.transcript(charge).entries.map(entry => entry.statement.phrase.text)
}

// Each has a key that it shares with just those that sound the same.
table Sample  | wording: Str   | key: Int {
  good_night  | "good night"   | 0
  good_knight | "Good knight!" | 0
  i_scream    | "I scream"     | 1
  ice_cream   | "ice-cream"    | 1
  ten         | "ten"          | 2
}

type Deed = at_par | sound_by_sound | wrong | strike | restart
data Row { key: Int, wording: Text, cuts: List<Cut> }

test "transcripts agree with a plain list of rows" (steps: List<(Bool, Sample, Deed)>) {
  var archive = Archive(), model = Map<Charge, List<Row>>()
  for (is_gold, sample, deed) in steps {
    charge: Charge = if is_gold { :gold } else { :crackers }
    statement = asked(charge, sample.wording)
    edit rows = model.get_or_insert(charge, [])
    match deed {
      :at_par | :sound_by_sound => {
        cuts = if deed == :at_par { statement.solution } else { sound_by_sound(statement) }
        expect archive.submit(statement, cuts)
        if rows.all(row => row.key != sample.key) {
          rows.push(Row { key: sample.key, wording: sample.wording, cuts })
        }

        for edit row in rows {
          if row.key == sample.key and row.cuts.size >= cuts.size { row.cuts = cuts }
        }
      }
      :wrong => expect not archive.submit(statement, sound_by_sound(statement)[1..])
      :strike => {
        archive.strike(statement)
        rows.retain(row => row.key != sample.key)
      }
      :restart => {
        archive.forget(charge)
        rows.clear()
      }
    }

    archive = reloaded(archive)
  }

  expect not archive.leaves_statements_out()
  for charge in Charge.all {
    expect archive.transcript(charge).entries
        .map(entry => (entry.statement.phrase.text, entry.cuts))
      == (model.get(charge) else []).map(row => (row.wording, row.cuts))
  }
}

test "a damaged statement is missed until its own case's transcript changes" {
  (ten, guilty) = (asked(:gold, "ten"), asked(:gold, "guilty"))
  damaged = each(
    Filed { wording: "ten", cuts: guilty.solution },
    Filed { wording: "Zelda", cuts: ten.solution },
    Filed { wording: "ten ".repeat(7).trim(), cuts: List.filled(7, ten.solution[0]) },
    unreadable,
  )

  var archive = Archive()
  archive.statements["gold"] = [damaged, Filed { wording: "guilty", cuts: guilty.solution }]
  expect wordings(archive, :gold) == ["guilty"]

  // None of these changes The Gold's transcript.
  elsewhere = asked(:talking, "ten")
  expect archive.submit(elsewhere, elsewhere.solution)
  archive.forget(:crackers)
  archive.strike(ten)
  expect not archive.submit(ten, []) and archive.submit(guilty, guilty.solution)
  expect reloaded(archive).leaves_statements_out()

  match each("make", "strike", "restart") {
    "make" => expect archive.submit(ten, ten.solution)
    "strike" => archive.strike(guilty)
    else => archive.forget(:gold)
  }

  expect not reloaded(archive).leaves_statements_out()
  expect wordings(archive, :talking) == ["ten"]
}

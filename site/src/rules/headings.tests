// Which columns a paste is read from, and which headings stop it.
import ./helpers { a1, complaints, read_afresh }
import ./paste { Pasted }

const titles: List<Text> = [
  "",
  "Shade report",
  "Shade report for lot 7",
  "Roll length report\tby Ann\nLot 7",
]

test "a title above the heading is passed over" {
  for title in ["Shade report for dye lot", "Readings in L* a* b*\n"] {
    text = "{title}\nRoll,Length,L*,a*,b*\nA1,52.5,41.2,-3.1,-20.4"
    expect read_afresh(text).rolls == [a1] and complaints(text).size == 1
  }
}

test "titles, notes and other columns don't stop a good paste" {
  for title in titles + ["Shade report for dye lot\nStandard,42.2,-4.6,-25.1"] {
    for sheet in [
      "Roll,Length,L*,a*,b*\nSecond batch from the dyehouse\nA1,52.5,41.2,-3.1,-20.4",
      "Roll,Length,L*,a*,b*\nA0,n/a,n/a,n/a,n/a\nA1,52.5,41.2,-3.1,-20.4\nAll lengths in meters",
      "Roll,Length,L*,a*,b*,L*,C*,h\nA1,52.5,41.2,-3.1,-20.4,41.2,20.6,261",
      "Roll,Length,Unit,L*,a*,b*,Note\nA1,52.5,m,41.2,-3.1,-20.4,slub at 3 ft",
      "Roll,Length (yd),Length (m),L*,a*,b*\nA1,57.4,52.5,41.2,-3.1,-20.4\nTotal 57.4 yards",
    ] {
      expect read_afresh("{title}\n{sheet}").rolls == [a1]
    }
  }
}

// Which column has the names

test "a column that counts the lines isn't taken for the rolls' names" {
  expect read_afresh("No.,Roll,Length,L*,a*,b*\n1,A1,52.5,41.2,-3.1,-20.4")
    == Pasted { rolls: [a1] }
}

test "a column of tags gives the names, and not the one that counts the lines" {
  for headings in ["No.,Roll tag", "No.,Roll Nr", "No.,Piece Ref", "#,Tag"] {
    text = "{headings},Length,L*,a*,b*\n1,T-88,50,40,1,2\n2,T-89,60,40.2,1,2"
    expect readings(text) == ["T-88 50.00 40.00 1.00 2.00", "T-89 60.00 40.20 1.00 2.00"]
  }
}

test "the likeliest column gives a roll its name, whichever side of the others it's on" {
  likeliest_first: List<List<Text>> = [
    ["Roll", "Roll no.", "Roll ID", "Roll code", "Piece number"]
      + ["Roll tag", "Roll Nr.", "Roll Ref", "Piece Tag", "Piece Nr", "Piece ref."],
    ["ID", "Sample no.", "Name", "Barcode", "Tag"],
    ["No.", "Number", "#", "Nr", "Ref", "Ref roll"],
  ]
  for rank, headings in likeliest_first {
    for own in headings {
      for other in likeliest_first[rank + 1..].flat_map(less_likely => less_likely) {
        for (top, row) in [("{own},{other}", "A1,7"), ("{other},{own}", "7,A1")] {
          text = "{top},Length,L*,a*,b*\n{row},52.5,41.2,-3.1,-20.4"
          expect read_afresh(text) == Pasted { rolls: [a1] }
        }
      }
    }
  }
}

// Which column has each reading

fn readings(text: Str) -> List<Text> {
  pasted = read_afresh(text)
  expect pasted.problems == []
  pasted.rolls.map(roll => "{roll.name} {roll.length} {roll.color.l} {roll.color.a} {roll.color.b}")
}

test "a spare column that's headed by a bare letter isn't read as the color" {
  expect readings("Roll,Length (m),A,B,L*,a*,b*\nR1,50,0,0,40,1,2\nR2,50,0,0,40,9,-20")
    == ["R1 50.00 40.00 1.00 2.00", "R2 50.00 40.00 9.00 -20.00"]
  expect readings("Roll,L,Length (m),L*,a*,b*\nR3,3,50,70,1,2") == ["R3 50.00 70.00 1.00 2.00"]
  expect readings("Roll,Length (m),L*,a*,b*,L*,C*,h\nR4,50,20,1,2,20,2.24,63.4")
    == ["R4 50.00 20.00 1.00 2.00"]
}

test "nothing is read if a reading has two columns, and neither beats the other" {
  text = "Roll,Length (m),A,B,L,a,b\nR5,50,0,0,40,1,2"
  expect read_afresh(text).rolls == []
  expect complaints(text)
    == ["1: The heading has two columns for L*, a* or b*. Keep only one of each."]
}

test "a standard's readings aren't taken for each roll's" {
  expect complaints("Roll,Length,L*,a*,b*,L*,a*,b*\nA1,50,40,1,2,45,3,4")
    == ["1: The heading has two lengths, or two sets of readings. Keep only the roll's own."]
}

// A spare column has its reading's letter, and a star only if the reading's own column has one.
type Spare = absent | bare | alike
data Measure { is_starred: Bool, place: u8, spare: Spare, spare_place: u8 }

test "whatever spare columns a sheet has, a roll gets its own color, or the heading is refused" (
  measures: [Measure; 3],
  has_name: Bool,
  chroma_place: u8?,
) {
  // Each is a place in the line, a heading and a value.
  var columns: List<(u8, Text, Text)> = [(2, "Length", "50")]
  if has_name { columns.push((1, "Roll", "R1")) }
  for axis, measure in measures {
    own = ["L", "a", "b"][axis] + (if measure.is_starred { "*" } else { "" })
    columns.push((measure.place, own, ["40", "1", "2"][axis]))
    if measure.spare != :absent {
      heading = if measure.spare == :alike { own } else { Text(["L", "A", "B"][axis]) }
      columns.push((measure.spare_place, heading, "7"))
    }

    if axis == 0 and chroma_place is some(place) {
      columns.push((place, "{own},C*,h", "40,2.24,63"))
    }
  }

  columns.sort_by(column => column.0)
  text = "{columns.map(column => column.1).join(",")}\n{columns.map(column => column.2).join(",")}"
  is_in_doubt = measures.all(measure => measure.spare != :absent)
    or measures.any(
      measure => measure.spare == :alike or (measure.spare == :bare and not measure.is_starred)
    )
  if is_in_doubt {
    expect read_afresh(text).rolls == []
      and read_afresh(text).problems.map(problem => problem.line) == [1]
  } else {
    expect readings(text) == ["{if has_name { "R1" } else { "Roll 1" }} 50.00 40.00 1.00 2.00"]
  }
}

// Headings that aren't meters and CIELAB

test "yards and other color spaces aren't taken for meters and CIELAB" {
  for heading in [
    "Roll,Length (yd),L*,a*,b*",
    "Roll,Length (in),L*,a*,b*",
    "Roll,Length,L*,C*,h",
    "Roll,Length,dL,da,db",
  ] {
    expect read_afresh("{heading}\nA1,50,40,1,2").rolls.is_empty()
    expect complaints(heading)
      == ["1: The heading needs columns called Length (in meters), L*, a* and b*."]
  }
}

test "yards aren't taken for meters under a title, or under an earlier heading" {
  for above in ["Shade report for lot 7", "Roll,Length,L*,a*,b*"] {
    for heading in ["Roll,Length (yd),L*,a*,b*", "Roll,Length,L*,C*,h", "Roll,Length,dL,da,db"] {
      text = "{above}\n{heading}\nA1,50,40,1,2"
      expect read_afresh(text).rolls.is_empty()
      expect complaints(text)
        == ["2: The heading needs columns called Length (in meters), L*, a* and b*."]
    }
  }
}

test "a report's own way of giving yards or differences is noticed too" {
  for text in [
    "Shade report for lot 7\nRoll,Yards,L* (D65),a* (D65),b* (D65)\nA1,50,40,1,2",
    "Shade report for lot 7\nRoll,Length,ΔL*,Δa*,Δb*\nA1,50,0.4,1,2",
    "Roll,Length,L*,a*,b*\n,(yd),,,\nA1,50,40,1,2",
    "Roll,Length,Unit,L*,a*,b*\nA1,50,yd,40,1,2",
  ] {
    expect read_afresh(text).rolls.is_empty() and complaints(text).size == 1
  }
}

test "nothing is read under a heading that isn't plainly meters and CIELAB, wherever it stands" {
  for heading in [
    "Roll,Yards,L* (D65),a* (D65),b* (D65)",
    "Roll,Length,ΔL*,Δa*,Δb*",
    "Roll,Length,X,Y,Z",
    "Tag,CIE L,CIE a,CIE b,Qty",
    "Roll,Length,Length,L*,a*,b*",
    "Roll,Length,L,a,b,L*,a*,b*",
    "Roll,Length,L*,a*,b*\n,ft,,,",
    "Lengths are in yards.\nRoll,Length,L*,a*,b*",
  ] {
    row = List.filled(heading.lines().map(line => cells.split(line).size).max() else 0, "40")
      .join(",")
    for above in titles + ["Roll,Length,L*,a*,b*\nA0,50,40,1,2"] {
      for divider in [",", "\t", ";"] {
        pasted = read_afresh("{above}\n{heading}\n{row}".replace(",", divider))
        expect pasted.rolls.is_empty() and pasted.problems.size == 1
      }
    }
  }

  for title in titles {
    expect read_afresh("{title}\nRolle,Menge,X,Y,Z\nA1,50,40,1,2").rolls.is_empty()
  }
}

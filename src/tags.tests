import ./diagram_reader { read_drawing }
import ./helpers { refusal_of }

// The symbols' tags in reading order, with a dash for a symbol that has none.
fn tags_of(text: Str) -> Text {
  var drawing = read_drawing(text)
  attach_tags(edit drawing)
  drawing.symbols.map(symbol => symbol.tag else "-").join(" ")
}

test "a tag may be above, below or on either side" {
  expect tags_of(each(" V1\n-X-", "-X-\n V1", "   |\nV1 X", "|\nX V1")) == "V1"
}

test "a tag may be one line and three columns away, and no more" {
  expect tags_of(each("    V1\n-X-", "V1\n----X-", "|\nX  V1")) == "V1"
  too_far = refusal_of(tags_of, each("     V1\n-X-", "V1\n-----X-", " V1\n\n-X-"))
  expect too_far[0].ends_with(" V1 isn't near a symbol that needs a tag")
  expect too_far[1].ends_with(" this valve has no tag")
}

test "each tag goes to the nearest symbol" {
  expect tags_of("V1 V2 P1\n-X-X-(>)-") == "V1 V2 P1"
  expect tags_of("   V2\n-X-X-\n V1") == "V1 V2"
}

test "an empty tank takes a nearby tag, and one that has its own doesn't" {
  expect tags_of(" T1\n[  ]") == "T1"
  expect tags_of(" V1\n[T1]-X-") == "T1 V1"
}

test "a one-way valve may have a tag, or none" { expect tags_of("NRV1\n->------>-") == "NRV1 -" }

test "a tag between two symbols goes to the one that's left without" {
  expect tags_of(" V1\n-X-\n V2\n-X-\n V3\n-X-") == "V1 V2 V3"
  expect tags_of("-X-\n V1\n-X-\n V2\n-X-\n V3") == "V1 V2 V3"
}

test "refuses a tag that could belong to either of two symbols" {
  expect refusal_of(tags_of, "-X-\n V1\n-X-") == [
    "1:2 this valve has no tag",
    "2:2 V1 is as near to the valve at 1:2 as to the valve at 3:2",
    "3:2 this valve has no tag",
  ]
  expect refusal_of(tags_of, "MOV-1\n-X->-") == [
    "1:1 MOV-1 is as near to the valve at 2:2 as to the one-way valve at 2:4",
    "2:2 this valve has no tag",
  ]
  expect refusal_of(tags_of, " V-1\n-X-X-\n V-2").size == 4
}

test "refuses two tags on one symbol" {
  expect refusal_of(tags_of, " V1\n-X-\n V2")
    == ["3:2 V2 would be a second tag on the valve at 2:2"]
  expect refusal_of(tags_of, " V1\n-X-\n V2\n-X-\n V3")
    == ["3:2 V2 is as near to the valve at 2:2 as to the valve at 4:2"]
}

test "refuses one tag on two symbols, whatever its case" {
  expect refusal_of(tags_of, "      t1\n[T1]--X-")
    == ["2:7 t1 is already the tag of the tank at 2:1"]
}

test "refuses a tank or a pump that has no tag" {
  expect refusal_of(tags_of, "[ ]-(>)") == ["1:1 this tank has no tag", "1:5 this pump has no tag"]
}

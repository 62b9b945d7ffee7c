import codec
import sha256
import ./code { to_code }

fn fingerprint(design: Design) -> Text { codec.hex(sha256.sha256(to_code(design))[..4]) }

// They are worked out on each visit, so a change to Thicken could alter them unseen.
test "the faces that come with the page keep every cell" {
  to_carve = Design { first: blank_mask(), second: Face.blank(), seed: 0 }
  designs = Act.all.map(act => act.design()) + [sample_design(), to_carve]
  expect designs.map(fingerprint).join(" ")
    == "b80b4ae3 da330622 00b9b670 9430099b 9d15f888 5412bb14"
}

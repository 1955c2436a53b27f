import ./benches { lively_room, mass }

fn room_of(text: Str) -> Room {
  (RoomOption.read(text) else panic("not a room")).room(lively_room())
}

test "a name alone is the usual room, with a share of 1" {
  name = each("a", "z", "bench-2", "a09-", "share")
  expect room_of(name) == Room { name, share: 1, conditions: lively_room() }
}

test "each key sets its own value, and no other" {
  usual = lively_room()
  expect room_of("a:vibration=0").conditions == Conditions { ..usual, vibration: 0.0 }
  expect room_of("a:draft=0g").conditions == Conditions { ..usual, draft: mass("0g") }
  expect room_of("a:noise=5ug").conditions == Conditions { ..usual, noise: mass("5ug") }
  expect room_of("a:evaporation=1kg").conditions == Conditions { ..usual, evaporation: mass("1kg") }
  share = each(0, 1000)
  expect room_of("a:share={share}") == Room { name: "a", share, conditions: usual }
}

test "the keys may come in any order" {
  conditions = Conditions {
    vibration: 1.5,
    draft: mass("2mg"),
    noise: mass("3mg"),
    evaporation: mass("4mg"),
  }

  expect room_of("lab:share=5,evaporation=4mg,noise=3mg,draft=2mg,vibration=1.5")
    == Room { name: "lab", share: 5, conditions }
}

test "a bad name is refused" {
  name = each("", "Lab", "laB", "2nd", "-lab", "my_lab", "my lab", "lab,2", "labö", "share=1")
  expect RoomOption.read("{name}{each("", ":share=1")}") is none
}

test "a bad key or value is refused" {
  item = each(
    "seed=1",
    "Share=1",
    "=1",
    "share",
    "share=",
    "share=1=1",
    "share=1:noise=1mg",
    " share=1",
    "share=-1",
    "share=+1",
    "share=1001",
    "share=1.0",
    "share=99999999999999999999",
    "vibration=-1",
    "vibration=1000001",
    "vibration=nan",
    "vibration=1mg",
    "draft=1",
    "noise=-1mg",
    "evaporation=0.0001ug",
  )
  expect RoomOption.read("lab:{item}") is none
}

test "an empty item is refused" {
  expect RoomOption.read(each("a:", "a:,", "a:share=1,", "a:,share=1", "a:share=1,,noise=1mg"))
    is none
}

test "a repeated key is refused, even with the same value" {
  item = each("vibration=60", "draft=1mg", "noise=1mg", "evaporation=1mg", "share=1")
  expect RoomOption.read("lab:{item}") is not none
  expect RoomOption.read("lab:{item},{item}") is none
}

test "a room reads back as it prints" (
  vibration: Vibration?,
  draft: Mass?,
  noise: Mass?,
  evaporation: Mass?,
  share: Share?,
) {
  room = RoomOption { name: "lab", vibration, draft, noise, evaporation, share }
  expect RoomOption.read("{room}") == room
}

import ./opinions { Opinion }
import ./samples { add_slander, add_story, set_temperament, town_with }

test "a story comes only through someone who knows it" {
  var town = town_with([])
  id = add_story(edit town, about: "Flo", sway: -20, witness: "Ann")
  expect not town.tell(id, "Bo", "Cy")
  expect not town.stories[id].is_known_to("Cy") and town.opinions.of("Cy", "Flo") == 0

  expect town.tell(id, "Ann", "Bo") and town.tell(id, "Bo", "Cy")
  expect town.stories[id].source_for("Cy") == "Bo" and town.opinions.of("Cy", "Flo") == -20
}

test "a story's way goes back by first hearings, and leaves out other branches" {
  var town = town_with([])
  id = add_story(edit town, about: "Flo", sway: 20, witness: "Ann")
  expect town.tell(id, "Ann", "Bo") and town.tell(id, "Ann", "Di") and town.tell(id, "Bo", "Cy")
  expect not town.tell(id, "Di", each("Ann", "Bo", "Cy"))
  expect town.stories[id].way_to("Cy") == ["Bo", "Ann"]
  expect town.stories[id].way_to(each("Ann", "Ed")).is_empty()
}

test "a story sways a listener once, whoever repeats it" {
  var town = town_with([])
  id = add_story(edit town, about: "Flo", sway: -20, witness: "Ann")
  expect town.tell(id, "Ann", "Bo") and town.tell(id, "Ann", "Cy")
  expect not town.tell(id, each("Ann", "Cy"), "Bo") and not town.tell(id, "Bo", "Ann")
  expect town.opinions.of("Bo", "Flo") == -20 and town.opinions.of("Ann", "Flo") == 0
}

test "temperament decides how much is believed" {
  (temperament, felt) = each((Temperament.credulous, 30), (Temperament.skeptical, 10))
  var town = town_with([])
  set_temperament(edit town, "Bo", temperament)
  id = add_story(edit town, about: "Flo", sway: 20, witness: "Ann")
  expect town.tell(id, "Ann", "Bo") and town.opinions.of("Bo", "Flo") == felt
}

test "the same story can't be started twice" {
  var town = town_with([])
  expect town.start_story(Tale { about: "Flo", text: "She snores.", sway: -5 }, "Ann") == 0
  expect town.start_story(Tale { about: "Flo", text: " she SNORES.", sway: -9 }, "Bo") is none
  expect town.start_story(Tale { about: "Di", text: "She snores.", sway: -5 }, "Bo") == 1
}

test "exposure undoes a slander once, whatever its hearer thought or believed" (
  opinion: Opinion,
  temperament: Temperament,
) {
  var town = town_with([("Ann", "Flo", opinion)])
  set_temperament(edit town, "Ann", temperament)
  id = add_slander(edit town, about: "Flo", inventor: "Duke")
  expect town.tell(id, "Duke", "Ann") and town.tell(id, "Ann", "Earl")
  expect town.expose(id) and not town.expose(id)
  expect town.opinions.of("Ann", "Flo") == opinion and town.opinions.of("Bo", "Flo") == 0
  expect not town.opinions.held_by.has("Earl")
}

test "what's given back is what was taken at the time, up to the end of the scale" {
  (first, since, last) = each((-90, 50, -40), (-100, 50, -50), (100, 15, 100), (0, -200, -75))
  var town = town_with([("Ann", "Flo", first)])
  id = add_slander(edit town, about: "Flo", inventor: "Duke")
  expect town.tell(id, "Duke", "Ann")
  town.shift_opinion("Ann", "Flo", since)
  expect town.expose(id) and town.opinions.of("Ann", "Flo") == last
}

test "an exposed story can't be told, or started again" {
  var town = town_with([])
  id = add_slander(edit town, about: "Flo", inventor: "Duke")
  expect town.expose(id) and not town.tell(id, "Duke", "Ann")
  expect town.start_story(town.stories[id].tale, "Earl", is_invented: each(false, true)) is none
}

// Adds a slander as if it had been saved earlier, whether or not the town has it already.
pub fn add_saved_slander(edit town: Town, take tale: Tale, inventor: Str) -> Size {
  town.stories.push(Story(tale, inventor, is_invented: true))
  town.stories.size - 1
}

// The pages that the player can look at without changing anything.
import ./cast { Character }
import ./layout { hanging, paragraph }
import ./mask { Muse }
import ./play { Play }
import ./wishes { Wish }
import ./wording { present, to_see }

pub fn cast_list() -> List<Text> {
  Character.all.flat_map(who => hanging("  {who.title.pad_end(8)}", "the {who.role}, {who.sketch}"))
}

// Each heading, and lines that the player could type.
const examples: List<(Text, List<Text>)> = [
  ("Events", ["Oswald poisons the poet", "Viola and Felix marry", "Ada takes the throne"]),
  (
    "Rumors",
    ["Rumor has it that Ada is ill", "Bruno says Felix is in prison", "Oswald plans to rob Viola"],
  ),
  ("Reversals", ["Felix is alive after all", "The rumor is false", "Oswald is innocent"]),
  ("Whodunits", ["Ada accuses Oswald of killing Felix", "Bruno confesses"]),
  ("Questions", ["why", "Tragedy, why were you afraid?", "why Felix"]),
]

pub fn help() -> List<Text> {
  var out = List<Text>()
  for (heading, lines) in examples { out += hanging("{heading}:".pad_end(11), lines.join(" / ")) }
  out += hanging(
    "Commands:  ",
    "notes (the wishes they've admitted), plot, cast, faces, help, curtain (to end the play now)",
  )
  out += [""] + paragraph(
    "People can die, be wounded, fall ill, be jailed, banished, ruined, betrayed or disgraced, grow rich, be honored or crowned, fall in love and marry. All of it can be undone."
  )
  out
    + [""]
    + paragraph(
      "Comedy makes light of bad news, and Tragedy of good. What really turns a face is a reversal: raise a hope and dash it, or raise a fear and lift it. A twist wears thin if you repeat it. And mind who does a deed, and who spreads a rumor."
    )
}

fn sentences(items: [Text], if_none: Str) -> Text {
  if items.is_empty() { if_none } else { items.map(item => "{item}.").join(" ") }
}

pub fn plot_so_far(play: Play) -> List<Text> {
  facts = play.plot.facts.map(matter => present(matter.affirmed()))
  rumors = play.rumors().map(outcome => present(outcome))
  hanging("So far:  ", sentences(facts, "Nothing has happened."))
    + hanging("Rumored: ", sentences(rumors, "Nothing."))
}

fn note(wish: Wish) -> Text {
  match wish {
    :well(who) => "Loves {who.title}"
    :ill(who) => "Wishes {who.title} ill"
    :dream(matter) => "Longs {to_see(matter)}"
  }
}

// The wishes that each mask has admitted to, and still has.
pub fn notes(play: Play, admitted: Set<(Muse, Wish)>) -> List<Text> {
  Muse.all.flat_map(muse => {
    known = admitted.filter_map(((owner, wish)) => {
      if owner == muse and play.mask(muse).holds(wish, play.plot) { note(wish) } else { none }
    })

    hanging(
      "{muse.title}:".pad_end(9),
      sentences(known, `Nothing yet. Stir a feeling, and ask "why".`),
    )
  })
}

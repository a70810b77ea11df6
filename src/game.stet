// The game as the player meets it: a line goes in, and lines come out.
import ./court { court_of }
import ./layout { direction, gauge, paragraph, speech }
import ./line_rules {
  crowns_several, explain_next, have_same_facts, is_explained_by, is_old_news, is_talk, is_won,
  tells_only_misfortunes,
}
import ./mask { Muse, only_pleasure_lifts }
import ./performance { Performance, Scene, is_meant, is_said }
import ./plot { Matter }
import ./programme { cast_list }
import ./questions { Question, read_question }
import ./reading { Confusion, Reading, read_line }
import ./review { review }
import ./script { aside }
import ./spelling { words_of }
import ./voice { Voice, distrust, explanation, indifference }
import ./wishes { Deal, Wish }
import ./wording { announcement }

pub type Game {
  pub readonly performance: Performance,
  pub readonly is_over: Bool = false,
  voice: Voice,
  admitted: Set<(Muse, Wish)> = Set(),  // the wishes that explanations have named

  // How many feelings each mask had before the last line that stirred either of them.
  earlier_feelings: [Size; 2] = [0, 0],
}

pub fn Game.new(deal: Deal) -> Game {
  claim not result.is_over and not is_won(result.performance.play)

  Game { performance: Performance(deal), voice: Voice() }
}

fn Game.feeling_counts(self) -> [Size; 2] {
  [@performance.play.comedy.feelings.size, @performance.play.tragedy.feelings.size]
}

// Gives away what kind of thing a mask dreams of, but not for whom.
fn teaser(dream: Matter) -> Str {
  match dream {
    :marriage(_) => "a wedding"
    :love(_, _) => "to see a certain heart fall in love"
    :fate(:crowned, _) => "to see a certain head crowned"
    :fate(:honored, _) => "to see a certain name honored"
    :fate(_, _) | :wrong(_, _) => "one small twist of fate"
  }
}

fn Game.faces(self) -> List<Text> { Muse.all.map(muse => gauge(@performance.play.mask(muse))) }

pub fn Game.prologue(self) -> List<Text> {
  play = @performance.play
  var out = paragraph("MAKE THE MASKS TRADE FACES") + [""]
  out += paragraph("The old king is dead, the throne is empty, and five people are on the stage:")
  out += [""] + cast_list() + [""]
  out += paragraph(
    "Above them hang two masks. Each secretly loves two of the cast, loathes one, and has one dearest wish. Tell them what happens, learn what they care about, and leave Tragedy laughing and Comedy in tears."
  )
  out += [""]
    + speech(:comedy, "All I want is {teaser(play.comedy.loyalties.dream)}. The right one, mind.")
  out += speech(
    :tragedy,
    "I want nothing. Except, perhaps, {teaser(play.tragedy.loyalties.dream)}.",
  )
  out += [""] + @faces() + [""]
  out + paragraph(
    `Try "Bruno stabs Felix", "Rumor has it that Ada is dead", "That was a lie", "why" or "help".`
  )
}

// A mask speaks each of its feelings in turn. If it has none, it says why not.
fn Game.speeches(edit self, muse: Muse, scene: Scene) -> List<Text> {
  var out = List<Text>()
  for beat in scene.beats {
    :felt(feeling) = beat.response(muse) else continue
    out += speech(muse, "({feeling.emotion.name}) {@voice.express(muse, feeling)}")
  }

  if not out.is_empty() { return out }

  beat = (scene.beats.first_where(one => one.response(muse) == :dropped_suspicion)
      else scene.beats.first())
    else return speech(muse, aside(muse, :old_news))
  speech(muse, match beat.response(muse) {
    :already_believed => aside(muse, :old_news)
    :distrusted(teller) => distrust(muse, teller)
    :dropped_suspicion => aside(muse, :wrong_suspect)
    :unmoved | :felt(_) => indifference(@performance.play.mask(muse), beat.news)
  })
}

fn Game.show(edit self, scene: Scene) -> List<Text> {
  claim if scene.is_idle() { identical(self, old self) }

  if scene.development.outcomes.is_empty() { return direction(which_crime) }

  var notes = scene.beats.map(beat => announcement(beat.news))
  if scene.dead_in_the_way is some(who) {
    notes.push("{who.title} is dead, and would have to be brought back for that.")
    if scene.beats.is_empty() { return direction(notes.join(" ")) }
  } else if scene.beats.is_empty() {
    notes.push(@why_nothing_changed(scene))
  }

  direction(notes.join(" ")) + @speeches(:comedy, scene) + @speeches(:tragedy, scene)
}

fn Game.why_nothing_changed(self, scene: Scene) -> Text {
  told = scene.development
  stated = told.outcomes.first() else panic("a development has an outcome")
  if told.source != :stage {
    meant = @performance.with_blame(stated, told).first() else stated
    if @performance.play.rumors().has(meant.opposite()) {
      return "One rumor can't settle another. Say it as a fact."
    }
  }

  "Nothing changes: the masks have heard that already, or never thought otherwise."
}

table complaint(confusion: Confusion) -> Str {
  :no_event     => `The masks can't make out an event in that. Type "help" for what they follow.`
  :no_one_named => "To whom? It has to happen to Viola, Felix, Bruno, Ada or Oswald."
  :needs_two    => `That takes two of the cast, as in "Felix marries Viola".`
}

const which_news = `Which news do you mean? Say it in full, as in "Felix is alive".`
const which_crime = `Which crime? Say it in full, as in "Bruno killed Felix".`
const one_throne = "There's only one throne. Say who takes it."

// Stages each of the line's verdicts that has something to be about.
fn Game.pass_verdicts(edit self, reading: Reading) -> List<Text> {
  proved require not @performance.clauses_of(reading).any(told => crowns_several(told))
  claim is_explained_by(
    old @performance.play,
    @performance.play,
    (old @performance).full_clauses_of(reading),
  )
  claim if (old @performance).full_clauses_of(reading)
      .all(told => is_old_news(told, old @performance.play, old @performance.casebook)) {
    identical(self, old self)
  }

  claim identical(@performance, (old @performance).after_verdicts(reading.verdicts))

  var out = List<Text>()
  spec clauses = @performance.full_clauses_of(reading)
  for at, verdict in reading.verdicts {
    invariant identical(@performance, (old @performance).after_verdicts(reading.verdicts[..at]))
    invariant is_explained_by(old @performance.play, @performance.play, clauses)
    invariant if clauses.all(
      told => is_old_news(told, old @performance.play, old @performance.casebook)
    ) {
      identical(self, old self)
    }

    spec earlier = @performance
    proof is_meant(old @performance, reading.verdicts, at)
    scene = @performance.judge(verdict) else continue
    proof explain_next(
      old @performance.play,
      earlier.play,
      @performance.play,
      clauses,
      earlier.meaning_of(verdict)[0],
    )
    out += @show(scene)
  }

  out
}

fn Game.perform(edit self, reading: Reading) -> List<Text> {
  claim is_explained_by(
    old @performance.play,
    @performance.play,
    (old @performance).full_clauses_of(reading),
  )

  claim if (old @performance).clauses_of(reading).is_empty() {
    identical(self, old self) and result == direction(which_news)
  }

  claim if (old @performance).clauses_of(reading).any(told => crowns_several(told)) {
    identical(self, old self) and result == direction(one_throne)
  }

  claim if (old @performance).full_clauses_of(reading)
      .all(told => is_old_news(told, old @performance.play, old @performance.casebook)) {
    identical(self, old self)
  }

  claim if not old @is_over and not is_won(old @performance.play) {
    @is_over == is_won(@performance.play)
      and if @is_over { ends_with(result, finale(@performance)) }
  }

  if @performance.finds_nothing_in(reading) { return direction(which_news) }
  if @performance.would_crowd_throne(reading) { return direction(one_throne) }

  counts_before = @feeling_counts()
  spec clauses = @performance.full_clauses_of(reading)
  var out = @pass_verdicts(reading)
  spec judged = @performance
  for at, development in reading.developments {
    invariant identical(@performance, judged.after_clauses(reading.developments[..at]))
    invariant if clauses.all(
      told => is_old_news(told, old @performance.play, old @performance.casebook)
    ) {
      identical(self, old self)
    }

    // The line explains all that its clauses have done so far.
    invariant is_explained_by(old @performance.play, @performance.play, clauses)

    spec earlier = @performance
    proof is_said(judged, reading.developments, at)
    scene = @performance.stage(development)
    proof explain_next(
      old @performance.play,
      earlier.play,
      @performance.play,
      clauses,
      earlier.in_full(development),
    )
    out += @show(scene)
  }

  if @feeling_counts() == counts_before { return out }
  @earlier_feelings = counts_before
  out += @faces()
  if @performance.play.are_faces_traded() { out + [""] + @curtain() } else { out }
}

const victory =
  "Tragedy is laughing. Comedy is in tears. The masks have traded faces, and the curtain falls."

const early_curtain = "The curtain falls before the masks have traded faces."

// Whether the play was won, and then both reviews.
fn finale(performance: Performance) -> List<Text> {
  claim result
    == direction(if is_won(performance.play) { victory } else { early_curtain })
      + [""]
      + review(:comedy, performance)
      + [""]
      + review(:tragedy, performance)

  closing = if performance.play.are_faces_traded() { victory } else { early_curtain }
  direction(closing) + [""] + review(:comedy, performance) + [""] + review(:tragedy, performance)
}

spec fn ends_with(lines: [Text], last: [Text]) -> Bool {
  last.size <= lines.size and lines[lines.size - last.size..] == last
}

// Ends the game, won or not, and returns the reviews.
pub fn Game.curtain(edit self) -> List<Text> {
  claim @is_over and identical(@performance, old @performance) and result == finale(@performance)

  @is_over = true
  finale(@performance)
}

fn Game.answer(edit self, question: Question) -> List<Text> {
  var out = List<Text>()
  for muse in Muse.all {
    if question.muse is some(asked) and asked != muse { continue }
    mask = @performance.play.mask(muse)
    feelings = question.feelings_in(mask, @earlier_feelings[Int(muse)])
    if feelings.is_empty() { out += speech(muse, aside(muse, :no_such_feeling)) }
    for feeling in feelings {
      out += speech(muse, explanation(mask, feeling))
      @admitted.add((muse, feeling.wish))
    }
  }

  out
}

type Command = help | cast | plot | notes | faces | curtain

fn read_command(line: Str) -> Command? {
  if line.trim() == "?" { return :help }
  [word] = words_of(line).filter(word => word != ".") else return none
  if word == "quit" or word == "exit" { :curtain } else { Command.from_name(word) }
}

fn Game.obey(edit self, command: Command) -> List<Text> {
  match command {
    :help => programme.help()
    :cast => cast_list()
    :plot => programme.plot_so_far(@performance.play)
    :notes => programme.notes(@performance.play, @admitted)
    :faces => @faces()
    :curtain => @curtain()
  }
}

// What the player wants of a line.
type Request = nothing | command(Command) | question(Question) | news(Reading) | refused(why: Text)

// Titles go by how things stand when the line begins.
fn read_news(line: Str, performance: Performance) -> Reading {
  read_line(
    line,
    court_of(performance.play.plot),
    has_crime: performance.casebook.crime is not none,
  )
}

fn read_request(line: Str, performance: Performance) -> Request {
  // Only a line that's followed from end to end is news, and a refusal always has a reason.
  claim if result is :news(reading) {
    read_news(line, performance) returns reading and not line.has('?')
  }

  claim if result is :refused(why) { not why.is_empty() }
  claim (result is :nothing) == line.is_blank()

  if line.is_blank() { return :nothing }
  if read_command(line) is some(command) { return :command(command) }
  if read_question(line, court_of(performance.play.plot)) is some(question) {
    return :question(question)
  }

  // "Is Felix dead?" mustn't kill him.
  if line.has('?') {
    return :refused(`The masks only answer "why". Tell them what happens, or type "plot".`)
  }

  :news(read_news(line, performance) catch confusion { return :refused(complaint(confusion)) })
}

pub fn Game.respond(edit self, line: Str) -> List<Text> {
  spec request = read_request(line, old @performance)

  // A line that the game can't follow changes nothing, and the reply says why.
  claim if request is :refused(why) { identical(self, old self) and result == direction(why) }

  // Nor does a verdict that has nothing to be about.
  claim if request is :news(reading) {
    if (old @performance).clauses_of(reading).is_empty() {
      identical(self, old self) and result == direction(which_news)
    }
  }

  // Nor does a line that would crown several people at once.
  claim if request is :news(reading) {
    if (old @performance).clauses_of(reading).any(told => crowns_several(told)) {
      identical(self, old self) and result == direction(one_throne)
    }
  }

  // Nor does old news. The whole game is as it was, so any later line gets the same answer.
  claim if request is :news(reading) {
    clauses = (old @performance).full_clauses_of(reading)
    if clauses.all(told => is_old_news(told, old @performance.play, old @performance.casebook)) {
      identical(self, old self)
    }
  }

  // The game ends just when it's won or the player brings the curtain down, and the reply then ends
  // with both reviews. So a game that goes on is still to be won.
  claim if not old @is_over and not is_won(old @performance.play) {
    @is_over == (is_won(@performance.play) or request is :command(:curtain))
      and if @is_over { ends_with(result, finale(@performance)) }
  }

  // Looking and asking leave the play alone.
  claim request is :news(_) or identical(@performance, old @performance)

  // The line accounts for each change in the facts, and for each feeling. So talk changes no fact,
  // and the misfortunes of those a mask loves never cheer it.
  claim if request is :news(reading) {
    clauses = (old @performance).full_clauses_of(reading)
    before = old @performance.play
    after = @performance.play
    is_explained_by(before, after, clauses)
      and (if clauses.all(told => is_talk(told)) { have_same_facts(before.plot, after.plot) })
      and every muse: Muse {
        if tells_only_misfortunes(clauses, before.mask(muse).loyalties) {
          after.mask(muse).is_joyless_since(before.mask(muse))
            and after.mask(muse).spirits <= before.mask(muse).spirits
        }
      }
  } by {
    // A mask that feels nothing pleasant comes no nearer to laughter.
    only_pleasure_lifts(old @performance.play.comedy, @performance.play.comedy)
    only_pleasure_lifts(old @performance.play.tragedy, @performance.play.tragedy)
  }

  match read_request(line, @performance) {
    :nothing => []
    :command(command) => @obey(command)
    :question(question) => @answer(question)
    :news(reading) => @perform(reading)
    :refused(why) => direction(why)
  }
}

// What the tests of several modules share.
import ./cast { Character, couple }
import ./plot { Matter }
import ./wishes { Deal, Loyalties }

pub fn wedding(one: Character, other: Character) -> Matter {
  :marriage(couple(one, other) else panic("two characters"))
}

// Both masks love Ada and hate Oswald. Comedy loves Felix, and wants him to marry Viola. Tragedy
// loves Bruno, and wants him crowned.
pub fn known_deal() -> Deal {
  Deal {
    comedy: Loyalties {
      darling: :felix,
      friend: :ada,
      foe: :oswald,
      dream: wedding(:felix, :viola),
    },
    tragedy: Loyalties {
      darling: :bruno,
      friend: :ada,
      foe: :oswald,
      dream: :fate(:crowned, :bruno),
    },
  }
}

// What may stand between a schemer and "to kill Felix". The game doesn't know all of these verbs.
pub const intents: Text = [
  "plan,plans,planned,is planning,plot,plots,plotted,is plotting,want,wants,wanted,is wanting",
  "hope,hopes,hoped,is hoping,try,tries,tried,is trying,vow,vows,vowed,is vowing",
  "threaten,threatens,threatened,is threatening,intend,intends,intended,is intending",
  "promise,promises,promised,is promising,swear,swears,swore,has sworn,is swearing",
  "ask,asks,asked,is asked,is sentenced,is condemned,is,was,is going,was about",
  "schemes,conspired,decides,longs,means,is hired,is ordered,sneaks off,sets out,stops",
  "proposes,fights,leaves,would love,is dying,has a plan,will manage",
].join(",")

// What may stand between a teller and "that Felix is dead".
pub const tellings: Text = [
  "say,says,said,is saying,has said,has been saying,keeps saying,will say,starts saying",
  "claim,claims,claimed,is claiming,whisper,whispers,whispered,was whispering",
  "swear,swears,swore,has sworn,is swearing,report,reports,reported,is reporting",
  "tell us,tells Viola,told Viola,is telling everyone,gossips,gossiped,is gossiping",
  "think,thinks,thought,is thinking,suspect,suspects,suspected,is suspecting",
  "fear,fears,feared,is fearing,is afraid,was afraid,is very afraid,once feared",
  "dream,dreams,dreamed,dreamt,is dreaming,believe,believes,believed,is believing",
  "spread a rumor,spreads rumors,is spreading the rumour,has spread a nasty rumor",
  "start a rumor,starts rumours,started a rumor,is starting a false rumor",
].join(",")

// What may come before "that Felix is dead", and names no teller.
pub const unsourced: Text = [
  "Ada hear,Ada hears,Ada heard,Ada is hearing,Ada has heard a rumor,I hear,We heard",
  "Ada is told,Ada has been told,Ada was told by Bruno,They say,They said,People think",
  "It is said,It's whispered,It was claimed,It has been sworn,It is being reported",
  "A rumor is spread,Rumor has it,Word is,Word was,Word has it,Word had it,There is a report",
  "It seems,It seemed,Ada pretends,Ada pretended,Ada is pretending,Ada reads a letter saying",
].join(",")

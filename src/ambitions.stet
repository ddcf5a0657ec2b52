// What deputies secretly want. Each is about a courtier, so none can be achieved without a sneeze.
import ./cast { Courtier }
import ./palace { Palace }
import ./rooms { Room }
import ./things { Thing }

pub type Goal = holds(Courtier, Thing) | is_in(Courtier, Room) | meets(Courtier, Courtier)

pub table Ambition  | goal: Goal                     | wish: Str {
  crowned_goose     | :holds(:goose, :crown)         | "get the crown on to the goose"
  mitred_cook       | :holds(:cook, :mitre)          | "get the mitre on to the Cook"
  dowagers_trout    | :holds(:dowager, :trout)       | "land the Dowager with the trout"
  bishops_trumpet   | :holds(:bishop, :trumpet)      | "arm the Bishop with the trumpet"
  bribed_ambassador | :holds(:ambassador, :purse)    | "slip the Ambassador the purse"
  admirals_ladle    | :holds(:admiral, :ladle)       | "issue the Admiral with the ladle"
  ushers_cake       | :holds(:usher, :cake)          | "have the Usher caught with the cake"
  treasurers_teapot | :holds(:treasurer, :teapot)    | "leave the Treasurer holding the teapot"
  wet_treasurer     | :is_in(:treasurer, :moat)      | "get the Treasurer into the moat"
  wet_bishop        | :is_in(:bishop, :moat)         | "get the Bishop into the moat"
  goose_in_chapel   | :is_in(:goose, :chapel)        | "get the goose into the chapel"
  goose_in_treasury | :is_in(:goose, :treasury)      | "get the goose into the treasury"
  forced_ambassador | :is_in(:ambassador, :hothouse) | "get the Ambassador into the hothouse"
  cook_in_audience  | :is_in(:cook, :throne)         | "get the Cook into the throne room"
  dowager_below     | :is_in(:dowager, :pantry)      | "get the Dowager into the pantry"
  usher_outdoors    | :is_in(:usher, :garden)        | "get the Usher out into the garden"
  old_flames        | :meets(:admiral, :dowager)     | "get the Admiral and the Dowager into one room"
  audit             | :meets(:treasurer, :cook)      | "get the Treasurer and the Cook into one room"
}

// How the Gazette explains it.
pub table Ambition.excuse(self) -> Str {
  :crowned_goose     => "The crown is being aired. The goose's decrees are advisory."
  :mitred_cook       => "The Cook has not been made a bishop. It is a new kind of piping bag."
  :dowagers_trout    => "Trout are being carried this season. The Dowager merely leads the fashion."
  :bishops_trumpet   => "That was not the Last Trump. Those who confessed may withdraw it."
  :bribed_ambassador => "The Ambassador is only minding the money. Peace is a coincidence."
  :admirals_ladle    => "The navy has been re-equipped, and can now both row and bail."
  :ushers_cake       => "The Usher was holding the cake for questioning."
  :treasurers_teapot => "The national reserves are in the teapot, where they are brewing."
  :wet_treasurer     => "The Treasurer is inspecting the kingdom's liquid assets."
  :wet_bishop        => "The moat is now holy water, and the ducks are to behave accordingly."
  :goose_in_chapel   => "The choir has a new alto, whose top note is much discussed."
  :goose_in_treasury => "The goose has been retained on the strength of a rumour about eggs."
  :forced_ambassador => "Relations with our neighbours have never been warmer."
  :cook_in_audience  => "The Cook was summoned to be thanked. The shouting was gratitude."
  :dowager_below     => "The Dowager has always known where the pantry is, and was not lost."
  :usher_outdoors    => "The Usher has gone to confront the flowers at their source."
  :old_flames        => "The Admiral and the Dowager discussed the tides, as they did in '62."
  :audit             => "The kitchen accounts have been audited, and the Treasurer is resting."
}

pub fn Ambition.is_met(self, palace: Palace) -> Bool {
  match @goal {
    :holds(courtier, thing) => palace.courtier(courtier).holding == thing
    :is_in(courtier, room) => palace.courtier(courtier).room == room
    :meets(one, other) => palace.courtier(one).room == palace.courtier(other).room
  }
}

// There's always one to choose, since the goose can't be in two rooms at once.
pub fn choose(palace: Palace) -> Ambition {
  unmet = Ambition.all.filter(ambition => not ambition.is_met(palace))
  unmet[Random.below(unmet.size)]
}

pub fn Ambition.hint(self) -> Text {
  match @goal {
    :holds(courtier, thing) =>
      "Fetch {thing.title()}, type stand {courtier.name}, and proclaim a double."
    :is_in(courtier, _) | :meets(courtier, _) => "Each thunderous sneeze moves {courtier.title} one room. To choose the door, stand by it with {courtier.fancy.title()} and type beckon {courtier.name}."
  }
}

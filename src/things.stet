// What can be held. There's one of each treasure, and flowers never run out.
import ./backlog { Kind }
import ./rooms { Room }

pub type Thing =
  | crown
  | mitre
  | purse
  | cake
  | trout
  | ladle
  | teapot
  | trumpet
  | daisies
  | lilies
  | orchids

pub data Flower { bed: Room, brings_on: Kind }

pub table Thing.flower(self) -> Flower? {
  :daisies => Flower { bed: :garden, brings_on: :small }
  :lilies  => Flower { bed: :moat, brings_on: :double }
  :orchids => Flower { bed: :hothouse, brings_on: :thunderous }
  else     => none
}

pub fn Thing.is_flower(self) -> Bool { @flower() is not none }

pub fn Thing.title(self) -> Text {
  if @is_flower() { "some {@name}" } else { "the {@name}" }
}

pub fn flowers_for(kind: Kind) -> Thing {
  Thing.all.first_where(thing => thing.flower()?.brings_on == kind)
    else panic("each kind of sneeze has a flower")
}

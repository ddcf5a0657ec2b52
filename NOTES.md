# Notes

## Open questions about the spec
- **Does the proclaimer bow too?** The spec says "the whole room", so yes, and for as long as
  anyone else. So that a small sneeze is still of use to a lone deputy, a bow stops eyes and feet
  but not hands: it's the one time that a thing can be taken out of someone's hands.
- **Is the King bound by etiquette?** He's neither a player nor a courtier, so no. He stays on his
  throne.
- **Does "the palace stays as people leave it" cover a restart?** Taken as yes, so it's saved on
  disk. It's also taken to mean that no courtier or thing moves unless a deputy causes it.
- **Should a deputy keep what they hold while they're away?** Taken as no, even across a restart, so
  that nobody can carry the crown out of the game. Their flowers wilt. The alternative is to keep
  those for them, since flowers never run out.
- **Who has to hear a sneeze for it to be "announced"?** Taken as those connected when it's saved.
  If the server dies just then, it's spent and obeyed but nobody hears it, and only the Gazette's
  latest five show it. The alternative is to tell a returning deputy of those that they missed.
- **Should flowers order anything when 60 sneezes are waiting?** Today they're used up and change
  the vase, but add no sneeze, then or later. The alternative is to refuse them.
- **May a few people fill the palace?** One address on the Internet can hold 150 of the 200
  connections, and a local one all of them, even without giving a name. A lower limit would also
  turn away a school or an office.

## Rules that must always hold
1. Every sneeze is announced exactly once, oldest first, and anyone may read the queue.
2. Etiquette binds everyone in the room, deputy or courtier, and nobody outside it.
3. No treasure is ever lost, copied or carried out of the game.
4. A lone deputy can always get something done: there's always a sneeze to proclaim, and every
   ambition can be achieved without help, however the palace was left.
5. The palace stays as people leave it. What I was told has happened survives a crash.
6. Nobody else learns my ambition before I achieve it, and nobody else can act as me.

## Other rules that a player would notice
**The queue**
- It can be read at the gate, before giving a name, and during a bow.
- A sneeze's weekday comes from its number, at six to the day, and not from the real date.
- The King never sneezes just because time passes. He does when the queue would fall below five:
  four in five of those are of the vase's kind, and the fifth goes through the kinds in turn.
- Arranging flowers adds three sneezes at once, or as many as fit in a queue of 60. Anyone may
  proclaim them.
- `proclaim KIND` spends nothing unless the oldest sneeze is of that kind.
- A deputy can proclaim once in three seconds. A room hears no sneeze during a bow, or for three
  seconds after it.

**Etiquette**
- A bow lasts ten seconds, or two if the proclaimer is alone. Anyone who comes in joins it, even by
  reconnecting. Bowing deputies can talk, take, drop, give and arrange, and aren't told who else did
  what with their hands.
- Everyone holds one thing at most. Taking a second puts down the first.
- `take THING from PERSON` robs that person or nobody. With no name, if several people hold the same
  flowers, it robs the first of them in the circle.
- `drop`, `give` and `arrange` do nothing if they name a thing that the deputy isn't holding.
- Courtiers accept no gifts, and come when beckoned only to someone in their room who holds what
  they fancy. `look COURTIER` says what that is.
- Someone who comes through a door stands by it, so a second thunderous sneeze sends them back.

**Flowers**
- They never run out where they grow, and are gone once put down.
- The Usher stops only someone who walks into the throne room with flowers, by his door, while he's
  there with his eyes open. A thunderous sneeze carries a smuggler past him.
- When flowers are arranged, he runs from wherever he is to the door where the smuggler stands,
  unless either of them is bowing. Flowers arranged in a bow don't show who ordered the sneezes.

**Deputies**
- A name is 2 to 16 letters, A to Z, in either case, and can't be that of a room, a thing or a
  courtier, or one of a few common words. A lost seal can't be replaced.
- Showing a seal on a second connection ends the first.
- A deputy who disconnects, or is connected when the server stops, leaves what they held on the
  floor. They come back to the same room, by its main door, with the same ambition and honours. One
  who is back before they're missed, which takes up to a fifth of a second, keeps their place and
  their hold, as does one who takes over from another connection.
- An ambition is drawn at random from those that aren't yet true. It's achieved whoever brings it
  about, and is then made public and replaced. For a deputy who's away, it has to be true still when
  they come back.

**Limits**
- 200 connections, lines of 512 bytes, and 30 minutes of silence. At the gate: ten lines of 128
  bytes, and five minutes of silence. A longer line there ends the connection without a word.
- Output is wrapped at 78 columns, even inside a word, and what runs over is indented. So on a
  terminal at least that wide, nobody's speech can begin a line and pass for an event.
- After a burst of eight, commands are slowed to two a second.
- 300 new names an hour from one address, a million in all, and 20 returns a minute for one name.
  Wrong seals never keep out the right one.
- A deputy who falls 2,000 notices behind, whoever those were for, is told that they may have missed
  some. They still get every sneeze, unless they're 2,000 sneezes behind.
- If a change can't be saved, that player is told so and disconnected.

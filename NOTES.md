# Notes

## Open questions about the spec
None.

## Rules that must always hold
1. Every sneeze is announced exactly once, oldest first, and anyone may read the queue. Reserving
   never holds one up for more than 30 seconds.
2. Etiquette binds everyone in the room, deputy or courtier, and nobody outside it.
3. No treasure is ever lost, copied or carried out of the game.
4. A lone deputy can always get something done: there's always a sneeze to proclaim, and every
   ambition can be achieved without help or favours, however the palace was left.
5. The palace stays as people leave it. What I was told has happened survives a crash.
6. Nobody else learns my ambition before I achieve it, and nobody else can act as me.
7. No favour is lost, copied or paid twice, even in a crash. Those to spend, those on offer and
   those spent on reservations always come to two for each honour in the palace.
8. A change of name that I was told of survives a crash. My seal always opens exactly one name.
9. No two deputies ever have the same name, even if both ask for it at once.
10. While I'm connected and on duty, I hear every sneeze once and in order, even if I change
    connections.
11. Nothing that a player says can pass for something that happened.

## Other rules that a player would notice
**The queue**
- It can be read at the gate, before giving a name, and during a bow.
- A sneeze's weekday comes from its number, at six to the day, and not from the real date.
- The King never sneezes just because time passes. He does when the queue would fall below five:
  four in five of those are of the vase's kind, and the fifth goes through the kinds in turn.
- Arranging flowers adds three sneezes at once, or as many as fit in a queue of 60. Anyone may
  proclaim them. If none fit, the flowers are still used up, and still change the vase.
- A sneeze is heard by those who are on duty when it's saved. A deputy who went off duty isn't told
  of those that they missed.
- `proclaim KIND` spends nothing unless the oldest sneeze is of that kind.
- A deputy can proclaim once in three seconds. A room hears no sneeze during a bow, or for three
  seconds after it.
- Setting the machine's clock makes no difference to a bow, a breath, or those three seconds. A
  restart ends them all within a fifth of a second.

**Etiquette**
- It binds the proclaimer too, but not the King, who stays on his throne. No courtier or thing moves
  unless a deputy causes it.
- A bow lasts ten seconds, or two if the proclaimer is alone. Anyone who comes in joins it, even by
  reconnecting. Bowing deputies can talk, take, drop, give and arrange, and aren't told who else did
  what with their hands.
- Everyone holds one thing at most. Taking a second puts down the first.
- `take THING from PERSON` robs that person or nobody. With no name, if several people hold the same
  flowers, it robs the first of them in the circle.
- Naming a place robs nobody. The floor, your own room, or just "the room" or "the door", gives only
  what's lying or growing there. Any other room is refused.
- `drop`, `give` and `arrange` do nothing if they name a thing that the deputy isn't holding.
- Courtiers accept no gifts, and come when beckoned only to someone in their room who holds what
  they fancy. `look COURTIER` says what that is.
- Someone who comes through a door stands by it, so a second thunderous sneeze sends them back.

**Commands**
- `look` with your own room's name answers as `look` does. Otherwise, `look` or `where` with a
  room's name answers as `map` does.
- Small words such as "the" and "room" are skipped, so `quit the room` quits the game. `arrange`
  skips any word that it doesn't know, so `arrange lily` uses whatever flowers are held.

**Flowers**
- They never run out where they grow, and are gone once put down.
- The Usher stops only someone who walks into the throne room with flowers, by his door, while he's
  there with his eyes open. A thunderous sneeze carries a smuggler past him.
- When flowers are arranged, he runs from wherever he is to the door where the smuggler stands,
  unless either of them is bowing. Flowers arranged in a bow don't show who ordered the sneezes.

**Favours**
- Each honour brings two, including those won before there were favours, and there's no other
  source. No etiquette or thief moves them, and a deputy keeps them while away. Spending them costs
  no honour or rank. One player may earn them under any number of names.
- `who` shows how many each deputy has to spend. `favours` shows your own, with your offers and your
  reservation. A deputy on duty is told when favours come to them, and one who's away isn't.
- `pay` hands some to another deputy on duty, in any room, and only those two are told.
  `pay 1 to Bo` does as `pay Bo 1` does.
- `favours`, `pay`, `offer`, `reserve` and `release` work during a bow. An amount is a whole number
  from 1 up to what you have to spend. A refusal says why, and changes nothing.

**Offers**
- `offer` sets favours aside for a waiting sneeze in one room. Whoever proclaims it there, even the
  offerer, is paid them in that moment, wherever the sneeze then sends them. If it's proclaimed
  elsewhere they go back, even to someone who's away.
- An offer can't be withdrawn, and stands while its maker is away and across a restart.
- A sneeze, reserved or not, may have any number. One deputy's offers for the same sneeze and room
  are shown as one.
- Everyone on duty is told of each offer, and of what a proclaimer earned, if anything. `queue`, at
  the gate too, shows the total for each room.

**Reservations**
- `reserve` spends one favour, for good, on a waiting sneeze. A deputy has one reservation at a
  time, and a sneeze can be reserved only once, ever.
- Nobody else may proclaim it for 30 seconds, from when it becomes the oldest, or from the
  reservation if it already is. Setting the machine's clock makes no difference to that.
- The 30 seconds are for each sneeze, so reserving Nos. 1 to 3 can keep No. 4 waiting for 90.
- Whoever tries is told whose it is and the seconds left, rounded up, even if they couldn't have
  proclaimed anyway. They lose no breath. Its holder keeps every other rule of proclaiming.
- It ends when the sneeze is proclaimed, the time runs out, its holder types `release` or goes off
  duty, or the server stops. `quit` ends it at once. A holder who hangs up and is back before
  they're missed, or who takes over from another connection, keeps it.
- Everyone on duty is told of each reservation, and of one that ends with its sneeze still waiting.
  `queue`, at the gate too, shows who has a sneeze reserved, or that it can't be reserved again.
  The notice that time has run out, `queue` and `favours` may be a fifth of a second behind.

**Deputies**
- A name is 2 to 16 letters, A to Z, in either case, and can't be that of a room, a thing or a
  courtier, or one of a few common words. A lost seal can't be replaced.
- Deputy and Floor are among those words, but anyone who is already on the roll under either can
  come back, and rename. Straight after `tell`, the word Deputy is a title, and is skipped once. In
  `take`, floor always means the floor.
- Showing a seal on a second connection ends the first. After its welcome, the second gets whatever
  news hadn't yet been sent to the first.
- A deputy who disconnects, or is connected when the server stops, leaves what they held on the
  floor, and their flowers wilt. They come back to the same room, by its main door, with the same
  ambition and honours. One who is back before they're missed, which takes up to a fifth of a
  second, keeps their place, their hold and their unsent news, as does one who takes over from
  another connection.
- An ambition is drawn at random from those that aren't yet true. It's achieved whoever brings it
  about, and is then made public and replaced. For a deputy who's away, it has to be true still when
  they come back.

**Changing a name**
- `rename NAME` works at once, during a bow too. It's free, may be repeated, and works when the
  roll is full or the address has had its 300 new names.
- It takes just one word, which the gate would give to a newcomer, so not `queue`, `help` or `quit`.
  A name that's on the roll is refused, even your own. A refusal says why, and changes nothing.
- Only the name differs. The seal, ambition, honours, favours, offers, reservation and its time,
  breath, place in the circle and thing held all stay with the deputy.
- The deputy is told to come back by the new name with the same seal, and everyone else on duty is
  told once.
- `queue` gives the new name for their reservation and for the sneezes that they were seen to order.
  So does the Gazette's list of the most honoured, in the same position. Its printed stories, and
  news from before the change, keep the old name.
- The old name is free at once, and the seal no longer opens it. Whoever takes it gets nothing of
  its last owner's, not even unread news. A note sent to it from then on goes to them.
- If the seal is shown under the old name at the same moment, either that connection takes over and
  the name stays, or the name changes and the gate refuses it.

**Limits**
- 200 connections, lines of 512 bytes, and 30 minutes of silence. At the gate: ten lines of 128
  bytes, and five minutes of silence. A longer line there ends the connection without a word.
- A line has to be finished within 30 minutes of its first byte, or five at the gate.
- One address on the Internet can hold 150 of the connections, and a local one all of them, even
  without giving a name.
- Output is wrapped at 78 columns, even inside a word, and what runs over is indented. Rule 11
  takes a terminal at least that wide.
- After a burst of eight, commands are slowed to two a second.
- 300 new names an hour from one address, a million in all, and 20 returns a minute for one deputy,
  under whatever names. Wrong seals never keep out the right one.
- A deputy who falls 2,000 notices behind, whoever those were for, is told that they may have missed
  some. They still get every sneeze, unless they're 2,000 sneezes behind.
- A deputy whose client stops taking output is dropped, without a word, a minute after it backs up.
  News that was already on its way to a connection isn't sent again to the next.
- If a change can't be saved, that player is told so and disconnected. Until saving works again, no
  bow ends and nobody goes off duty.
- A saved file that's cut short after a crash opens as an older palace, with a line in the log.

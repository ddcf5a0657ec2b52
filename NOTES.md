# Notes

## Rules that must always hold
1. Every sneeze is announced exactly once, oldest first, and anyone may read the queue. While I'm
   connected and on duty I hear each one, once and in order, even if I change connections. Reserving
   never holds one up for more than 30 seconds.
2. Etiquette binds everyone in the room, deputy or courtier, and nobody outside it.
3. No treasure is ever lost, copied or carried out of the game.
4. A lone deputy can always get something done: there's always a sneeze to proclaim, and every
   ambition can be achieved without help or favours, however the palace was left.
5. The palace stays as people leave it, and no courtier or thing moves unless a deputy causes it.
   What I was told has happened survives a crash, a bargain or a change of name included, and no
   crash breaks another of these rules.
6. Nobody else learns my ambition before I achieve it.
7. No favour is lost, copied or paid twice. Those to spend, those on offer and those spent on
   reservations always come to two for each honour in the palace.
8. Nobody else can act as me. My seal always opens exactly one name, and no two deputies ever have
   the same name, even if both ask for it at once.
9. Nothing that a player says can pass for something that happened.

## Other rules that a player would notice
**The queue**
- It can be read at the gate, before giving a name, and during a bow. It shows the total on offer
  for each room, and who has a sneeze reserved, or that it can't be reserved again.
- A sneeze's weekday comes from its number, at six to the day, and not from the real date.
- The King never sneezes just because time passes. He does when the queue would fall below five:
  four in five of those are of the vase's kind, and the fifth goes through the kinds in turn.
- Arranging flowers adds three sneezes at once, or as many as fit in a queue of 60. If none fit, the
  flowers are still used up, and still change the vase.
- `proclaim KIND` spends nothing unless the oldest sneeze is of that kind.

**Time**
- A bow lasts ten seconds, or two if the proclaimer is alone. Its room hears no sneeze during it, or
  for three seconds after it. A deputy needs three seconds to get their breath back between sneezes.
- Setting the machine's clock makes no difference to any of those, or to a reservation. A restart
  ends them all within a fifth of a second.

**Etiquette and hands**
- Etiquette binds the proclaimer too, but not the King, who stays on his throne.
- Anyone who comes in during a bow joins it, even by reconnecting. Bowing deputies can talk, take,
  drop, give, arrange, bargain and change their names, and aren't told who else did what with their
  hands.
- Someone who comes through a door stands by it, so a second thunderous sneeze sends them back.
- Everyone holds one thing at most. Taking a second puts down the first.
- `take THING from PERSON` robs that person or nobody. With no name, if several people hold the same
  flowers, it robs the first of them in the circle.
- Naming a place robs nobody. The floor, your own room, or just "the room" or "the door", gives only
  what's lying or growing there. Any other room is refused.
- `drop`, `give` and `arrange` do nothing if they name a thing that the deputy isn't holding.
- Courtiers accept no gifts, and come when beckoned only to someone in their room who holds what
  they fancy. `look COURTIER` says what that is.

**Commands**
- A command that's refused says why, and changes nothing.
- `look` with your own room's name answers as `look` does. Otherwise, `look` or `where` with a
  room's name answers as `map` does.
- Small words such as "the" and "room" are skipped, so `quit the room` quits the game. `arrange`
  skips any word that it doesn't know, so `arrange lily` uses whatever flowers are held.
- Straight after `tell`, the word Deputy is a title, and is skipped once. In `take`, floor always
  means the floor. `pay 1 to Bo` does as `pay Bo 1` does.

**Flowers**
- They never run out where they grow, and are gone once put down.
- The Usher stops only someone who walks into the throne room with flowers, by his door, while he's
  there with his eyes open. A thunderous sneeze carries a smuggler past him.
- When flowers are arranged, he runs from wherever he is to the door where the smuggler stands,
  unless either of them is bowing. Flowers arranged in a bow don't show who ordered the sneezes.

**Favours and offers**
- Honours are the only source of favours, including honours won before there were any. No etiquette
  or thief moves them, and a deputy keeps them while away. One player may earn them under any number
  of names.
- `who` shows how many each deputy has to spend. A deputy on duty is told when favours come to them,
  and one who's away isn't.
- An amount is a whole number from 1 up to what you have to spend.
- A payment reaches any room, and only its two parties are told.
- An offer is paid in the moment of proclaiming, even to its maker, wherever the sneeze then sends
  them. If the sneeze is proclaimed elsewhere the favours go back, even to someone who's away.
- An offer can't be withdrawn, and stands while its maker is away and across a restart.
- A sneeze, reserved or not, may have any number of offers. One deputy's for the same sneeze and
  room are shown as one.
- Everyone on duty is told of each offer, and of what a proclaimer earned, if anything.

**Reservations**
- The favour is spent for good. A deputy has one reservation at a time, and a sneeze can be reserved
  only once, ever.
- The 30 seconds are for each sneeze, so reserving Nos. 1 to 3 can keep No. 4 waiting for 90.
- Anyone else who tries to proclaim it is told whose it is and the seconds left, rounded up, even if
  they couldn't have proclaimed anyway. They lose no breath.
- It ends early if its holder types `release` or goes off duty, or the server stops. `quit` ends it
  at once.
- Everyone on duty is told of each reservation, and of one that ends with its sneeze still waiting.
  The notice that time has run out, `queue` and `favours` may be a fifth of a second behind.

**Coming and going**
- A deputy who disconnects, or is connected when the server stops, leaves what they held on the
  floor, and their flowers wilt. They come back to the same room, by its main door and at the end of
  its circle, with the same ambition and honours.
- A sneeze is heard by those who are on duty when it's saved. A deputy who went off duty isn't told
  of those that they missed.
- Showing a seal on a second connection ends the first. A deputy who does that, or who hangs up and
  is back before they're missed, which takes up to a fifth of a second, keeps their place, their
  hold and their reservation. After the welcome, they get whatever news hadn't yet been sent.
- An ambition is achieved whoever brings it about, and is then made public and replaced. For a
  deputy who's away, it has to be true still when they come back.

**Names**
- A name is 2 to 16 letters, A to Z, in either case. It can't be that of a room, a thing or a
  courtier, one of the gate's commands (`queue`, `help` and `quit`), or one of a few common words.
  Deputy and Floor are among those, but anyone who is already on the roll under either can come
  back, and rename.
- `rename` takes any name that the gate would give to a newcomer, so not your own. It's free, may be
  repeated, and works when the roll is full or the address has had its 300 new names.
- The deputy is told to come back by the new name with the same seal, and everyone else on duty is
  told once.
- `queue` gives the new name for their reservation and for the sneezes that they were seen to order.
  So does the Gazette's list of the most honoured, in the same position. Its printed stories, and
  news from before the change, keep the old name.
- The old name is free at once. Whoever takes it gets nothing of its last owner's, not even unread
  news. A note sent to it from then on goes to them.
- If the seal is shown under the old name at the same moment, either that connection takes over and
  the name stays, or the name changes and the gate refuses it.

**Limits**
- Lines of 512 bytes, and 30 minutes of silence. At the gate: ten lines of 128 bytes, and five
  minutes of silence. A longer line there ends the connection without a word.
- A line has to be finished within 30 minutes of its first byte, or five at the gate.
- One address on the Internet can hold 150 of the 200 connections, and a local one all of them, even
  without giving a name.
- Output is wrapped at 78 columns, even inside a word, counting every character outside ASCII as
  two. What runs over is indented. Rule 9 takes a terminal at least that wide.
- After a burst of eight, commands are slowed to two a second.
- 300 new names an hour from one address, a million in all, and 20 returns a minute for one deputy,
  under whatever names. Wrong seals never keep out the right one.
- A deputy who falls 2,000 notices behind, whoever those were for, is told that they may have missed
  some. They still get every sneeze, unless they're 2,000 sneezes behind.
- A deputy whose client stops taking output is dropped, without a word, a minute after it backs up.
  News that was already on its way to a connection isn't sent again to the next.
- If a change can't be saved, that player is told so and disconnected. Until saving works again, no
  bow ends and nobody goes off duty.
- A saved file that's cut short after a crash opens as an older palace, with a line in the log.
  After a clean stop, the server refuses to start on one.

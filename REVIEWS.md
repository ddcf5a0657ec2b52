# Reviews

## 2027-01-06, after `rename` (4acaca5)
I found two small bugs, and no lost data, panic, or way to act as someone else.

### Bugs
**1. A deputy who has begun a line is thrown out after five minutes, and not thirty.**
- Input: be sworn in as Bo, send `say hel` with no line ending, and wait. A client that sends each
  key as it's typed does this when its player is called away.
- Right answer: Bo stays on duty for 30 minutes. NOTES.md allows "30 minutes of silence", and gives
  five only for the gate.
- What it did: after five minutes it said "You have dozed off, and are carried out" and hung up, in
  a quiet palace and in a busy one. Deputies who had begun no line stayed for the full 30.

**2. `take THING from Floor` robs someone else, when a deputy is called Floor.**
- Input: Ann, Bo and Floor (a Dutch first name, which the gate accepts) are in the hall of a new
  palace. Bo types `take trumpet`. Ann types `proclaim`, and then `take trumpet from Floor`.
- Right answer: "Floor doesn't have the trumpet", as she's told of a Deputy Flora. NOTES.md says
  that "`take THING from PERSON` robs that person or nobody". Or else the name should have been
  refused as confusing.
- What it did: "Going by feel, you ease the trumpet away from Bo."

### For the owner to decide
I saw each of these. They may be meant, but could hurt a player.
- **A note for an old name goes to its next owner.** Bo became Bob, a newcomer took Bo at once, and
  got Ann's `tell Bo the plan`. Ann had been told of both changes. Should a name rest for a while?
- **Spare names earn favours.** With 150 idle deputies of her own, Ann crowned the goose once and
  had them pay her. She had 10 favours in 13 seconds, where the honour itself brings two.
- **A restart costs a player things.** A reservation ended with its favour spent, and that sneeze
  couldn't be reserved again. Orchids in hand were gone too, though the goodbye says "Everything
  will be where you left it."
- **One local machine can shut everyone out.** 200 connections that sent one blank line each, and
  gave no name, filled the palace.
- **Hanging up in a bow moves a deputy.** Bo came back by the main door, at the end of the circle,
  with his trumpet on the floor.
- **Flowers can be spent by mistake.** `arrange lily`, a word that the game doesn't know, put
  daisies in the vase and ordered three small sneezes. With 60 waiting, flowers ordered nothing.
- **A saved file that's cut short after a crash opens as an older palace,** with only a line in the
  log. A change of name and a proclamation were undone. After a clean stop it refuses to start.

### What else I tried, on the built server
- 150 deputies played at random, with bargains and changes of name, through eight kills and four
  shutdowns. Each of 172 sneezes was proclaimed once, and heard in order. The favours added up, all
  eight treasures were there, and every seal still opened a name.
- Writes that failed during a `rename` and then worked again, a second server on the same folder,
  and the palace from before favours.
- A deputy who read nothing while 190 others shouted. They were warned, and got every sneeze.
- Lines of 512, 513 and 100,000 bytes, a line cut off by a hang-up, piped commands, the largest
  numbers, control characters, other alphabets, and names such as Get and Post.

### What's called proved
In a scratch copy, these six slips together left every claim proved. The tests caught each of them.
README.md now says that these parts are only tested.
- A reservation's time starts one sneeze too soon.
- A shout ends the oldest sneeze's reservation.
- `release` doesn't end a reservation.
- The deputies who are connected go off duty, and not those who have hung up.
- A deputy is reminded of someone else's ambition.
- A connection that has been relieved still acts for its deputy.

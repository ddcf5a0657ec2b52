# Reviews

## 2027-01-06, after `rename` (4acaca5)
I found two small bugs, and no lost data, panic, or way to act as someone else.

### Bugs
**1. A deputy who has begun a line is thrown out after five minutes, and not thirty.**
- Input: be sworn in as Bo, send `say hel` with no line ending, and wait. A client that sends each
  key as it's typed does this when its player is called away.
- Right answer: Bo stays on duty for 30 minutes. NOTES.md allows "30 minutes of silence", and gives
  five only for the gate.
- What it did: after five minutes it said "You have dozed off, and are carried out" and hung up, in
  a quiet palace and in a busy one. Deputies who had begun no line stayed for the full 30.

**2. `take THING from Floor` robs someone else, when a deputy is called Floor.**
- Input: Ann, Bo and Floor (a Dutch first name, which the gate accepts) are in the hall of a new
  palace. Bo types `take trumpet`. Ann types `proclaim`, and then `take trumpet from Floor`.
- Right answer: "Floor doesn't have the trumpet", as she's told of a Deputy Flora. NOTES.md says
  that "`take THING from PERSON` robs that person or nobody". Or else the name should have been
  refused as confusing.
- What it did: "Going by feel, you ease the trumpet away from Bo."

### For the owner to decide
I saw each of these. They may be meant, but could hurt a player.
- **A note for an old name goes to its next owner.** Bo became Bob, a newcomer took Bo at once, and
  got Ann's `tell Bo the plan`. Ann had been told of both changes. Should a name rest for a while?
- **Spare names earn favours.** With 150 idle deputies of her own, Ann crowned the goose once and
  had them pay her. She had 10 favours in 13 seconds, where the honour itself brings two.
- **A restart costs a player things.** A reservation ended with its favour spent, and that sneeze
  couldn't be reserved again. Orchids in hand were gone too, though the goodbye says "Everything
  will be where you left it."
- **One local machine can shut everyone out.** 200 connections that sent one blank line each, and
  gave no name, filled the palace.
- **Hanging up in a bow moves a deputy.** Bo came back by the main door, at the end of the circle,
  with his trumpet on the floor.
- **Flowers can be spent by mistake.** `arrange lily`, a word that the game doesn't know, put
  daisies in the vase and ordered three small sneezes. With 60 waiting, flowers ordered nothing.
- **A saved file that's cut short after a crash opens as an older palace,** with only a line in the
  log. A change of name and a proclamation were undone. After a clean stop it refuses to start.

### What else I tried, on the built server
- 150 deputies played at random, with bargains and changes of name, through eight kills and four
  shutdowns. Each of 172 sneezes was proclaimed once, and heard in order. The favours added up, all
  eight treasures were there, and every seal still opened a name.
- Writes that failed during a `rename` and then worked again, a second server on the same folder,
  and the palace from before favours.
- A deputy who read nothing while 190 others shouted. They were warned, and got every sneeze.
- Lines of 512, 513 and 100,000 bytes, a line cut off by a hang-up, piped commands, the largest
  numbers, control characters, other alphabets, and names such as Get and Post.

### What's called proved
In a scratch copy, these six slips together left every claim proved. The tests caught each of them.
README.md now says that these parts are only tested.
- A reservation's time starts one sneeze too soon.
- A shout ends the oldest sneeze's reservation.
- `release` doesn't end a reservation.
- The deputies who are connected go off duty, and not those who have hung up.
- A deputy is reminded of someone else's ambition.
- A connection that has been relieved still acts for its deputy.

## 2027-01-06, a second look at the same code (c5c0f2a)
I looked where the review above didn't, and found three more small bugs. I saw no lost saved data,
panic, or way to act as someone else. The two bugs above are still open.

### Bugs
**3. A shout can begin a line and pass for an event.**
- Input: Ann types `shout `, then 34 of `㉈` (U+3248), then `Deputy Cy goes off duty.` with no space
  before it. Bo's terminal is tmux, 80 columns wide, in the C.UTF-8 locale.
- Right answer: what runs over is indented. NOTES.md says that on a terminal of at least 78 columns,
  "nobody's speech can begin a line and pass for an event".
- What it did: it sent the shout as one line, which Bo's screen showed as two. The second was just
  `Deputy Cy goes off duty.`, at the margin. glibc gives two columns to all of U+3248 to U+324F.

**4. Setting the clock back by under a minute stretches bows and breaths, and can waste a
reservation.** I saw this with the real `main` on the tests' simulated clock, by `move_clock`.
- Input: in a new palace Ann types `proclaim`, and the clock is set back 50 seconds.
- Right answer: she can walk again within ten seconds. NOTES.md says "A bow lasts ten seconds".
- What it did: it refused `go pantry` for 60 seconds. A step of 20 seconds held her for 30, though
  a step of two minutes ended the bow at once.
- Another input: Ann reserves No. 3, Cy proclaims No. 1, and Ann proclaims No. 2. The clock is set
  back 50 seconds, and Ann types `proclaim` every five seconds.
- Right answer: she proclaims No. 3 at the first try, as she does if the clock is left alone.
  NOTES.md says "A deputy can proclaim once in three seconds".
- What it did: it said "You haven't got your breath back" seven times. Meanwhile her reservation ran
  out, with its favour spent.

**5. A deputy who takes over from another connection can miss a sneeze, with no warning.**
- Input: Ann and Bo are in the hall of a new palace, and a second connection waits at the gate. Bo
  sends `proclaim`, and straight afterward that connection sends Ann's name and seal.
- Right answer: one of Ann's connections is told of No. 1, since she was connected and on duty
  throughout. NOTES.md says "A sneeze is heard by those who are connected when it's saved".
- What it did: neither was told, in 29 of 30 tries. The first got only "Your seal has been shown on
  another connection", and the second was welcomed into a room that was already bowing. It's a
  narrow race: with 2 ms between the two lines, she was told in all of ten tries.

### For the owner to decide
I saw each of these. They may be meant, but could hurt a player.
- **A player called Deputy gets other people's notes.** The game says "Deputy Cy", and Bo's
  `tell Deputy Cy the plan` went to the player who had typed `rename Deputy`. Should it be refused
  as a confusing name?
- **Speech can pass for an indented event,** on any terminal. After 66 letters of padding, the rest
  of Ann's `say` was shown as `  Ann passes the crown to Bo.`, just as a double's passes are.
- **`quit the room` quits the game,** and so gives up what the deputy holds.
- **A deputy who stops reading in a noisy palace is dropped after about a minute,** without a word.
  NOTES.md's limits mention only the 30 minutes and the 2,000 notices. This took 40 others shouting,
  and a client with a small buffer.
- **While nothing can be saved, a bow doesn't end,** and those who were disconnected stay on duty.
  Players who only talk aren't told why. Both cleared up once writes worked again.

### What else I tried, on the built server
- A roll of a million, sworn in at over 1,000 a second, in about 105 MB of memory. The next name was
  refused. After a kill it started in about a second, and all 1,000 seals that I sampled worked. A
  `rename` on the full roll worked, and survived another kill.
- 60 deputies played while writes failed 79 times. Two bystanders each got all 4,373 shouts once,
  and all 68 sneezes in order.
- Twelve shutdowns while 120 newcomers were being sworn in. All got their seals, which then worked.
- Newcomers at a full palace, for 97 seconds, while a deputy was partway through a line. The deputy
  kept their connection.
- Eight deputies sent endless or overlong lines at full speed, and another's replies took under
  3 ms. A hang-up and a shutdown, each with commands typed ahead, ended cleanly.
- A data folder reached through a link, and then emptied while in use. The next change was refused.
- Joined emoji, Persian, tabs, invisible speech, and many natural wordings of commands and names.

As the issue asked, I didn't go through what README.md calls proved.

## 2027-01-06, what became of these
All five bugs are fixed. So are the name Deputy, speech that passed for an indented event, and the
goodbye's promise. The owner has settled the other questions as the game answered them, and NOTES.md
has those rules.

// The texts that teach the game.

pub const briefing = """
  Type queue to see which sneezes are waiting, and proclaim to announce the
  oldest. Type customs for what that makes people do, and help for the rest.
  """

pub const help = """
  queue            the sneezes that are waiting (queue all for every one)
  proclaim         announce the oldest, here and now
  proclaim KIND    the same, but only if it's small, double or thunderous
  go ROOM          walk through a door (the room's name alone will do)
  stand DOOR       make that your nearest door
  stand PERSON     stand so that they're on your left
  beckon COURTIER  bring them to your door, if you hold what they fancy
  take THING       pick it up, or during a bow, pilfer it (from PERSON)
  drop             put down what you're holding
  give DEPUTY      hand it over
  arrange          put your flowers in the King's vase
  say WORDS        to the room; also shout WORDS, and tell DEPUTY WORDS
  where NAME       ask a page about a person, a treasure or a flower
  favours          how many you have: each ambition that you achieve brings two
  pay DEPUTY 2     hand two favours to a deputy on duty, in any room
  offer 2 for 17 in ROOM
                   set two aside for whoever proclaims No. 17 in that room
  reserve 17       spend one to keep No. 17 to yourself for 30 seconds
  release          give up your reservation (the favour stays spent)
  rename NAME      change your name (you keep your seal, and all else)
  look, map, who, ambition, gazette, customs, quit
  """

pub const customs = """
  Etiquette binds everyone in the room where a sneeze is proclaimed, you too.

  SMALL       All bow with eyes shut for ten seconds, as does anyone who comes
              in. Nobody can look or walk, but you can take what others hold.
  DOUBLE      All pass what they're holding to the left. It's the only way to
              get a courtier to accept anything.
  THUNDEROUS  All leave by their nearest door. It's the only way to get a
              courtier to go where you want.

  Flowers in the King's vase add three sneezes to the back of the queue, and
  set the tone for later ones. Daisies (garden) bring on small ones, lilies
  (moat) doubles, and orchids (hothouse) thunderous ones. The Usher turns back
  flowers at the door that he stands by, so long as his eyes are open. Once
  flowers are in the vase he runs back from wherever he is, unless a bow stops
  him.

  If the oldest sneeze is no use to you, waste it somewhere harmless, or find
  out who wants it. Your ambition counts, whoever brings it off.

  FAVOURS are for bargaining with. To get your first, achieve your ambition
  (type ambition): that wins an honour, and each honour brings two favours.
  No sneeze or thief can take them, and you keep them while you're away.
  You can pay them to any deputy on duty, and nobody else is told.

  OFFER       Sets favours aside for whoever proclaims a sneeze in the room
              that you name, even you. If it's proclaimed elsewhere, you get
              them back. You can't withdraw it, and it stands while you're
              away. The queue shows what's on offer, and anyone can earn it.
  RESERVE     Spends one favour, for good. Nobody else may proclaim that
              sneeze for 30 seconds from when it's the oldest, or from now if
              it already is. You may have one reservation at a time, and a
              sneeze can be reserved only once, ever. It ends early if you
              type release or go off duty, or if the server stops.
  """

# Notes

## Open questions about the spec
- **Does the proclaimer bow too?** The spec says "the whole room", so yes, and for as long as
  anyone else. So that a small sneeze is still of use to a lone deputy, a bow stops eyes and feet
  but not hands: it's the one time that a thing can be taken out of someone's hands.
- **Is the King bound by etiquette?** He's neither a player nor a courtier, so no. He stays on his
  throne.
- **Does "the palace stays as people leave it" cover a restart?** Taken as yes, so it's saved on
  disk. It's also taken to mean that no courtier or thing moves unless a deputy causes it.

## Rules that must always hold
1. Every sneeze is announced exactly once, oldest first, and anyone may read the queue.
2. Etiquette binds everyone in the room, deputy or courtier, and nobody outside it.
3. No treasure is ever lost, copied or carried out of the game.
4. A lone deputy can always get something done: there's always a sneeze to proclaim, and every
   ambition can be achieved without help, however the palace was left.
5. The palace stays as people leave it. What I was told has happened survives a crash.
6. Nobody else learns my ambition before I achieve it, and nobody else can act as me.

# Notes

## Open questions
- **Does "never dropped" have to outlast a restart of the server?** The spec speaks of no storage, so queues and transcripts are in memory. They outlast a lost connection, but not the process.
- **Does a pause hold back urgent notices?** The spec doesn't say. Here it doesn't, since a participant who can't see has no other way to get one.
- **Is a half-spoken progress update "unspoken"?** Here the sentence under way is finished, and the rest is replaced.
- **Who may connect?** The spec has no sign-in, so anyone who can reach the address can use any station.

## Rules that always hold
1. I hear every instruction that the server accepted, whole and in the order sent.
2. If my instruction is interrupted, it goes on from the start of the sentence that I didn't hear to its end.
3. During a silent test period or a pause, I hear nothing but urgent notices.
4. An urgent notice waits for nothing but earlier urgent notices, and nothing cuts it off.
5. Once there's a newer progress update, I never hear a sentence of an older one begin.
6. The number that I hear is the number that was written.
7. The transcript says what I heard and when, and never has two sentences at once.

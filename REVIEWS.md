# Reviews

## 2027-01-08, at ae9753c (after `RATE`)
Four bugs, none of them in `RATE` or in the order and timing of speech.

### What I tried
All of it was on the built server, over TCP.
- 240 random sessions of 70 commands from three connections, against a model written for this review. They mixed messages, holds, trials, `FINISH`, `REPEAT` and `RATE`. Those commands' replies and about 15,000 transcript lines agreed, to the millisecond.
- About 100 phrases from a clinic, in English and Hindi. About 350,000 single characters and random strings, and the longest messages, were all answered.
- Requests that were cut short or too long, odd numbers, `RATE` during each kind of `WAIT`, waits of 135 seconds, 40 programs racing at one station, a transcript past 8 MiB, and a restart during a trial.
- Running out of memory, with one connection and with up to 200.

### Bugs, worst first
**1. When memory is short and many programs are active, requests panic and get no reply.**
- Input: start with `STET_MEMORY=64M`. Every 100 ms, open a connection and keep it. On each, send `HELLO bN en 120` with a new N, `PAUSE`, and 25 instructions that are each "Look up. " 100 times. Stop at the first station that gets `ERR no_memory`, about the 137th. Wait five seconds. Then send `RESUME` on each connection in turn, reading each reply before the next request.
- Right answer: `OK` on all. README.md says that when memory is short you can still end a pause and read a transcript, and that each command gets `OK` or `ERR`.
- What it did: in three runs, 47, 50 and 48 connections were reset with no reply. Standard error had `Panic … "the shared state can't grow, because the process is near its memory limit"`. The station that I checked each time was still paused, with its queue whole, and a new connection could resume it three seconds later. `STATUS` or `TRANSCRIPT` in place of `RESUME` is reset as often.
- It needs no earlier `ERR no_memory`. With 64M, give just one station 5,000 sentences of instructions, as many of notices, and the update "A|" 4,095 times. Join it on 200 connections, and send `STATUS` on each in turn: 60 were reset. The same was fine with 1G. I also saw resets with 128M, once that was filled.

**2. A hyphen after an abbreviation's dot is heard as "minus".**
- Input: the instructions "Come between 9 a.m.-5 p.m.", "Go to Room No.-5 now." and "5 ft.-6 ft.", and in Hindi "कमरा नं.-5 में जाइए।"
- Right answer: no "minus", as in "5cm-10cm". By rule 6, the numbers that are heard are those that were written, and none of these is negative. The line on hyphens in NOTES.md does give today's answer, so it disagrees with rule 6 here. README.md doesn't warn of it.
- What it did: "Come between nine a. m. minus five p.m.", "Go to Room No. minus five now.", "five ft. minus six ft." and "कमरा नं. माइनस पाँच में जाइए।"

**3. A Hindi abbreviation that's typed with ० gains a zero, and spoils the number after it.**
- Input: in Hindi, "आपको रु०500 मिलेंगे।" and "डॉ० शर्मा आएँगे।" The digit ० (U+0966) is commonly typed for the abbreviation sign ॰ (U+0970).
- Right answer: "पाँच सौ", as for "रु.500" and "रु॰500", and no number in the doctor's name, by rule 6. NOTES.md says that digits of any script are read, but no reader takes this one for a digit, and README.md doesn't warn of it.
- What it did: "आपको रु शून्य पाँच शून्य शून्य मिलेंगे।" (zero five zero zero) and "डॉ शून्य शर्मा आएँगे।" (Dr zero Sharma).

**4. A station takes half of the instructions that README.md says.** This is minor, since it's refused openly.
- Input: `PAUSE`, and then instructions that are each "Look at the chart and read the smallest line that you can see " three times.
- Right answer: 5,000 are accepted, which is 930,000 bytes, since "5,000 sentences or 1 MiB of instructions can wait".
- What it did: `ERR queue_full` after 2,818, which is 512 KiB.

### For the owner to decide
These follow the written rules, but could hurt a participant or the study. I saw each of them.
- **A refused `HELLO` leaves the connection at its old station.** After `HELLO booth-1 en 300`, `HELLO booth-2 ta 120` gets `ERR no_language`, and the next instruction is spoken in booth-1. README.md's examples send on without reading the reply.
- **A program from before a `CLOSE` can end the next participant's trial.** Once the station is reopened, numbers begin at 1 again. The old connection's `FINISH 1` ended the new trial 1 at once, and it was recorded as `clean`.
- **`REPEAT` just after an instruction repeats the next one.** With "Sit down." and "Look up." queued, a `REPEAT` 50 ms after the first ended gave "Look up." twice, though none of its words had been heard yet.
- **`RATE` doesn't slow a notice's sentence under way,** even in its first millisecond, and a notice can't be repeated. NOTES.md already asks about this.
- **More minus signs are added or lost.** "Time:-10 minutes.", with the Indian ":-", is "Time: minus ten minutes." "50 %-60 %" is "fifty percent minus sixty percent". "-₹500" has no "minus", and "₹500-₹600" has no "to".
- **The Hindi table has "No." but not "नं.".** So "कमरा नं. 5 में जाइए।" is two sentences, and after an interruption the participant hears only "पाँच में जाइए।" Likewise "Pay ₹. 500 now." splits after "₹.".
- **A list with no spaces can be one number.** "25,50,100" is "twenty-five lakh fifty thousand one hundred". NOTES.md says so, but README.md doesn't.

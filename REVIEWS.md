# Reviews

## 2027-01-08, at ae9753c (after `RATE`)
Four bugs, none of them in `RATE` or in the order and timing of speech.

### What I tried
All of it was on the built server, over TCP.
- 240 random sessions of 70 commands from three connections, against a model written for this review. They mixed messages, holds, trials, `FINISH`, `REPEAT` and `RATE`. Those commands' replies and about 15,000 transcript lines agreed, to the millisecond.
- About 100 phrases from a clinic, in English and Hindi. About 350,000 single characters and random strings, and the longest messages, were all answered.
- Requests that were cut short or too long, odd numbers, `RATE` during each kind of `WAIT`, waits of 135 seconds, 40 programs racing at one station, a transcript past 8 MiB, and a restart during a trial.
- Running out of memory, with one connection and with up to 200.

### Bugs, worst first
**1. When memory is short and many programs are active, requests panic and get no reply.**
- Input: start with `STET_MEMORY=64M`. Every 100 ms, open a connection and keep it. On each, send `HELLO bN en 120` with a new N, `PAUSE`, and 25 instructions that are each "Look up. " 100 times. Stop at the first station that gets `ERR no_memory`, about the 137th. Wait five seconds. Then send `RESUME` on each connection in turn, reading each reply before the next request.
- Right answer: `OK` on all. README.md says that when memory is short you can still end a pause and read a transcript, and that each command gets `OK` or `ERR`.
- What it did: in three runs, 47, 50 and 48 connections were reset with no reply. Standard error had `Panic … "the shared state can't grow, because the process is near its memory limit"`. The station that I checked each time was still paused, with its queue whole, and a new connection could resume it three seconds later. `STATUS` or `TRANSCRIPT` in place of `RESUME` is reset as often.
- It needs no earlier `ERR no_memory`. With 64M, give just one station 5,000 sentences of instructions, as many of notices, and the update "A|" 4,095 times. Join it on 200 connections, and send `STATUS` on each in turn: 60 were reset. The same was fine with 1G. I also saw resets with 128M, once that was filled.

**2. A hyphen after an abbreviation's dot is heard as "minus".**
- Input: the instructions "Come between 9 a.m.-5 p.m.", "Go to Room No.-5 now." and "5 ft.-6 ft.", and in Hindi "कमरा नं.-5 में जाइए।"
- Right answer: no "minus", as in "5cm-10cm". By rule 6, the numbers that are heard are those that were written, and none of these is negative. The line on hyphens in NOTES.md does give today's answer, so it disagrees with rule 6 here. README.md doesn't warn of it.
- What it did: "Come between nine a. m. minus five p.m.", "Go to Room No. minus five now.", "five ft. minus six ft." and "कमरा नं. माइनस पाँच में जाइए।"

**3. A Hindi abbreviation that's typed with ० gains a zero, and spoils the number after it.**
- Input: in Hindi, "आपको रु०500 मिलेंगे।" and "डॉ० शर्मा आएँगे।" The digit ० (U+0966) is commonly typed for the abbreviation sign ॰ (U+0970).
- Right answer: "पाँच सौ", as for "रु.500" and "रु॰500", and no number in the doctor's name, by rule 6. NOTES.md says that digits of any script are read, but no reader takes this one for a digit, and README.md doesn't warn of it.
- What it did: "आपको रु शून्य पाँच शून्य शून्य मिलेंगे।" (zero five zero zero) and "डॉ शून्य शर्मा आएँगे।" (Dr zero Sharma).

**4. A station takes half of the instructions that README.md says.** This is minor, since it's refused openly.
- Input: `PAUSE`, and then instructions that are each "Look at the chart and read the smallest line that you can see " three times.
- Right answer: 5,000 are accepted, which is 930,000 bytes, since "5,000 sentences or 1 MiB of instructions can wait".
- What it did: `ERR queue_full` after 2,818, which is 512 KiB.

### For the owner to decide
These follow the written rules, but could hurt a participant or the study. I saw each of them.
- **A refused `HELLO` leaves the connection at its old station.** After `HELLO booth-1 en 300`, `HELLO booth-2 ta 120` gets `ERR no_language`, and the next instruction is spoken in booth-1. README.md's examples send on without reading the reply.
- **A program from before a `CLOSE` can end the next participant's trial.** Once the station is reopened, numbers begin at 1 again. The old connection's `FINISH 1` ended the new trial 1 at once, and it was recorded as `clean`.
- **`REPEAT` just after an instruction repeats the next one.** With "Sit down." and "Look up." queued, a `REPEAT` 50 ms after the first ended gave "Look up." twice, though none of its words had been heard yet.
- **`RATE` doesn't slow a notice's sentence under way,** even in its first millisecond, and a notice can't be repeated. NOTES.md already asks about this.
- **More minus signs are added or lost.** "Time:-10 minutes.", with the Indian ":-", is "Time: minus ten minutes." "50 %-60 %" is "fifty percent minus sixty percent". "-₹500" has no "minus", and "₹500-₹600" has no "to".
- **The Hindi table has "No." but not "नं.".** So "कमरा नं. 5 में जाइए।" is two sentences, and after an interruption the participant hears only "पाँच में जाइए।" Likewise "Pay ₹. 500 now." splits after "₹.".
- **A list with no spaces can be one number.** "25,50,100" is "twenty-five lakh fifty thousand one hundred". NOTES.md says so, but README.md doesn't.

## 2027-01-08, at dde779c (a second look at the same code)
Five more bugs. The code hasn't changed, so the four above are still open.

### What I tried
All of it was on the built server, where the review above didn't look.
- Memory *after* work is accepted, while up to 250 stations speak their queues for up to 25 minutes. Opening and closing 200,000 stations leaked nothing.
- Two programs that wait at one station, and 1,000 that wait for one trial.
- About 25 word files, including ones that were cut short, doubled, linked or replaced while in use, and tables with other scales, signs, ordinals and tags. Those that were broken exited with 2.
- About 220 more phrases, with fractions, lists, prescriptions and money, and spelling in eight scripts.
- Connections that were idle, stalled, half closed or sent a byte at a time, a 3 MB line, and stopping or suspending the server during a wait. Ten kinds of flood at one station delayed another's urgent notice by at most 2 ms.

### Bugs, worst first
**1. Speaking repeats that were accepted can overrun memory, and then no program can join any station.** Unlike bug 1 above, this takes only one connection, and doesn't pass. It does need a very full server.
- Input: start with `STET_MEMORY=64M`. On one connection, for N from 0 to 249, send `HELLO sN hi 300`, an instruction that is "कुर्सी पर बैठिए। " 20 times, and `PAUSE`. Go round the stations with `HELLO` and `REPEAT` until the first `ERR no_memory`, after about 15,200 repeats. `RESUME` each station. Then, every 30 seconds, send each only `HELLO` and `STATUS`, and reconnect after a reset.
- Right answer: `OK` to all of those. README.md says that when memory is short you can still join a station, hear what's queued, read its transcript and `CLOSE` it.
- What it did: in seven runs of seven, resets began after 9 to 10 minutes, and by about 11 no station answered. Standard error had `Panic … "the shared state can't grow, because the process is near its memory limit"`. After three idle minutes, `HELLO` was still reset, even for an unrelated station, so no new connection could read a transcript or `CLOSE` anything. A program that had stayed connected to that unrelated station was reset for `TRANSCRIPT`, and got `ERR no_memory` for the notice "Stop." Its `CLOSE` worked, but didn't help.
- With only 58 rounds of repeats, there were some resets, and the server recovered. With no requests until the speech was over, it stuck in one run of two, and with 128M, 139 of 250 transcripts couldn't be read. New instructions in place of the repeats were fine.

**2. `WAIT` can miss the quiet, and answer for the next participant's session.**
- Input: A and B both send `HELLO w en 120`. A sends the instruction "Thank you.", and then, in one write, `WAIT`, `CLOSE`, `HELLO w en 120` and the instruction "Now look at the chart." B sends `WAIT` 300 ms later.
- Right answer: B gets its status at 1000, as A does. `WAIT` "gives the status once the voice is quiet", and it was quiet, or `CLOSE` would have been refused.
- What it did: in 18 runs of 20, B waited until 3.5 seconds, and got `OK now=2501 …` or so, from the new session's clock, with no sign that its own had ended. If A sends only `WAIT` and the next instruction, B misses the quiet as often. If A sends only `WAIT` and `CLOSE`, B got `ERR no_station` in 16 of 20. It never happened when A read each reply before it sent more.

**3. A negative fraction such as -½ loses its minus.**
- Input: the instruction "The lens is -½ D." Likewise "-¾", and in Hindi or spelling mode.
- Right answer: "minus", by rule 6, and since NOTES.md says that a hyphen just before a number is a minus sign. "-1½" and "−½" get one, and "+½" gets "plus".
- What it did: "The lens is -½ D.", where the hyphen is unspoken. With `"½": "half"` in the table's `symbols`, it's "The lens is -half D.", beside "The lens is plus half D."

**4. A stop after a bracket, a quote or % turns the next number into a fraction,** if the space after it is left out.
- Input: "Cover one eye (the left).15 trials are left.", "You scored 80%.20 trials are left." and `Say "yes".3 more to go.`
- Right answer: "fifteen", "twenty" and "three", by rule 6, as "Cover one eye.15 trials are left." gets. No reader takes those dots for decimal points, and neither README.md nor NOTES.md warns of it.
- What it did: "(the left) point one five trials are left.", "eighty percent point two zero trials are left." and `Say "yes" point three more to go.`

**5. A table's sign is ignored without warning if Unicode counts it as a letter.** This is minor, and the supplied tables have none.
- Input: add `"Δ": "prism dioptres"` to English's `symbols`, and `"x": "by"` to its `between_numbers`. Send "Use 5Δ now." and "5x3".
- Right answer: "five prism dioptres" and "five by three", or a refusal to start. src/language.stet, to which README.md sends the operator, calls these "characters that are always read" and "those that are read between two".
- What it did: it started, and said "Use five Δ now." and "five x three". A longer key, such as "cm", is also accepted and never used.

### For the owner to decide
These follow the written rules, or the rules don't say. I saw each of them.
- **500 rupees can still be half a rupee.** "₹ .500", "Rs .500" and "₨.500", with the older rupee sign, are all "point five zero zero".
- **Some notation changes its meaning.** "1-1/2 metres" is "one to one by two metres". The acuity "6/6-2" is "six by six to two". "SPH-2.50 CYL-0.75" has no "minus". "Time-10-15 minutes" has no "to". "500,1,000" is "five hundred, one, zero zero zero".
- **Abbreviations must match in case.** "room no. 5", "ROOM NO. 5", "DR. SHARMA" and "RS. 500" each split in two, so an interrupted "Go to room no. 5 now." would resume at "five now."
- **A refused instruction doesn't hold back its trial.** I sent an instruction that got `ERR bad_text`, with `TRIAL` behind it in the same write, as README.md's example does. The trial ran without its instruction, and was `clean`.
- **One program's `SILENCE OFF` ends another's silent period,** even if each sent its own `SILENCE ON`.
- **A tag falls back only to its first part.** With tables for `hi`, `hi-Latn` and `ta-IN`, `hi-Latn-IN` gets `hi`. `ta,en` and `hi_IN,en` get English.
- **A table's ordinal matches only its own digits.** With "2रा" in the Hindi table, "२रा" is still "दो रा". The supplied Hindi table has no ordinals, so "5वीं" is "पाँच वीं".
- **With 64M, the 257th connection gets `BYE full`.** So 256 stations can't each keep the spare connection for notices that README.md advises.

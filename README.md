# Spoken Prompt Server

This server decides what is said, and when, at the testing stations of a sight restoration study in India. Its listeners are the study's participants, who can't rely on a screen, and so follow spoken directions in English, Hindi or any other language that has a word table.

Each station's program connects over TCP, and sends instructions, progress updates and urgent notices. The server splits them into sentences, puts their numbers into words, and speaks them in order. The voice is simulated, so there's no sound. Instead, the server keeps a timed transcript of what the participant would have heard.

## Running it
Build and start the server:

    stet build
    tmp/main --listen 127.0.0.1:6560 --words words.json

There's no sign-in, and anyone who can reach the address can use any station, so listen only on a network that you trust.

In another terminal, run this in bash. It gives an instruction, interrupts it with an urgent notice, and reads the transcript:

    exec 3<>/dev/tcp/127.0.0.1/6560
    printf '%s\n' 'HELLO booth-1 ta,en 120' INSTRUCTION 'Sit down. Read line 12.' . >&3
    sleep 1.7
    printf '%s\n' URGENT 'Please wait.' . WAIT TRANSCRIPT QUIT >&3
    cat <&3

Apart from the exact times, that prints:

    OK language=en rate=120 opened=2027-01-07T09:00:00.123456Z
    OK message=1 sentences=2
    OK message=2 sentences=1
    OK now=4200 speaking=nothing urgent=0 instruction=0 progress=0 pause=off silence=off
    OK lines=4 remaining=0
    1 0 1000 spoken instruction 1 1/2 Sit down.
    2 1000 1700 cut instruction 1 2/2 Read
    3 1700 2700 spoken urgent 2 1/1 Please wait.
    4 2700 4200 spoken instruction 1 2/2 Read line twelve.
    OK

The notice cut off "Read line twelve.", so the participant heard that sentence again from its start.

## The protocol
Lines are UTF-8, and end with LF or CR LF. Each command gets `OK …`, or `ERR reason` and changes nothing. src/refusal.stet lists the reasons. A line that isn't a command closes the connection. The server may also close it with `BYE stopping`, `BYE timeout` or `BYE full`.

| Command | What it does |
|-|-|
| `LANGUAGES` | Lists the languages that have word tables. |
| `HELLO station languages rate` | Opens or joins a station, whose name is up to 64 of `a-z 0-9 - _`. You get the first of your languages that has a table, and the nearest rate from 60 to 300 words a minute. Send it again to change them for your later messages. |
| `INSTRUCTION`, `PROGRESS`, `URGENT` | Queues the lines that follow, up to one that's only a dot. Double the dot that begins any other line. |
| `PAUSE`, `RESUME` | Begins or ends a pause. |
| `SILENCE ON`, `SILENCE OFF` | Begins or ends a silent test period. |
| `TRIAL milliseconds` | Queues a silent test period of 100 to 600000 ms among the instructions, and gives its number as `message=N`. |
| `WAIT BEGIN N limit`, `WAIT END N limit` | Gives trial N's state once it has begun or ended, or is cancelled, or `limit` milliseconds (0 to 600000) have passed. Your later commands wait too. |
| `FINISH N` | Ends trial N now if it's running, or cancels it if it's waiting, and gives its state. |
| `REPEAT` | Says the instruction that was begun last once more, at your rate and in your spelling mode. |
| `RATE number` | Gives the nearest rate from 60 to 300 to all that the station has queued, whoever sent it, and to your later messages and repeats. It replies `OK rate=N`. |
| `SPELL ON`, `SPELL OFF` | Sets whether your next messages are spelled out. Urgent notices never are. |
| `STATUS` | Gives the time, what's being spoken, and how many sentences of each kind are unfinished. While there are waiting or running trials, it ends with `trials=COUNT running=N`, or `running=none`. |
| `WAIT` | Gives the status as it was when the voice first went quiet, which may be because of a pause or a trial, whatever any program sends next. Your later commands wait too, so use another connection for urgent notices. |
| `TRANSCRIPT [number]` | Gives a page of the transcript, from that line or the oldest. `remaining` counts the lines after the page. |
| `CLOSE` | Forgets the station and its transcript, unless it's speaking, paused or in a silent period, or has a waiting or running trial. |
| `QUIT` | Ends the connection. The station goes on speaking. |

Several programs can join one station. They share its voice, and each has its own language, rate and spelling mode. Urgent notices go first, then instructions, then progress updates.

`RATE` takes effect at once. The sentence under way is cut off and begins again at the new rate, unless that gives it the same time as before, so sending a rate twice does no harm. Pauses, silent periods and trials go on as they were. There are two exceptions:
- An urgent notice is never cut off. Its sentence under way ends at the old rate.
- An update that's cut off waits behind any instructions and trials, and is replaced if a newer one has come.

A transcript line is `number start end event`, with times in milliseconds since the station opened. The events are:

    spoken KIND MESSAGE SENTENCE/COUNT WORDS
    cut KIND MESSAGE SENTENCE/COUNT WORDS-THAT-WERE-FINISHED
    replaced progress MESSAGE
    repeat instruction MESSAGE as NEW-MESSAGE
    pause on, pause off, silence on, silence off
    rate N
    clean trial N, spoiled trial N, cancelled trial N

### What a station's program has to allow for
- **Read each reply before you send what depends on it.** The examples here skip that to stay short. A refused `HELLO` leaves the connection at its old station, and a trial runs even if the instruction before it was refused.
- **Disconnect a participant's programs when you `CLOSE` the station.** A connection from before the `CLOSE` reaches the reopened station, whose numbers begin again at 1. So a late `FINISH 1` could end the next participant's trial.
- **Let one program manage the silent periods.** Any program's `SILENCE OFF` ends the silence, however many sent `SILENCE ON`.
- **To be sure of what's repeated, send its text again.** `REPEAT` takes an instruction that has only just begun, even if none of its words has been heard. You can also wait to send the next instruction until no repeat is wanted.
- **Keep one connection open for urgent notices.** An abandoned `WAIT` keeps its connection until the voice is quiet, even if its program has hung up, and one for a trial keeps it for up to its limit. Enough of them can fill the server, and then a new connection gets `BYE full`.

## Trials
A trial is a silent test period that waits its turn and ends by itself. This queues an instruction, three seconds of silence and a question, and learns when to show the picture and how the trial went:

    exec 3<>/dev/tcp/127.0.0.1/6560
    printf '%s\n' 'HELLO booth-2 en 120' INSTRUCTION 'Look at the chart.' . 'TRIAL 3000' \
      INSTRUCTION 'What did you see?' . 'WAIT BEGIN 2 9000' 'WAIT END 2 9000' WAIT TRANSCRIPT QUIT >&3
    cat <&3

Apart from the exact times, that prints:

    OK language=en rate=120 opened=2027-01-08T09:00:00.123456Z
    OK message=1 sentences=1
    OK message=2
    OK message=3 sentences=1
    OK trial=2 state=running start=2000 end=5000 now=2000
    OK trial=2 state=clean start=2000 end=5000 now=5000
    OK now=7000 speaking=nothing urgent=0 instruction=0 progress=0 pause=off silence=off
    OK lines=3 remaining=0
    1 0 2000 spoken instruction 1 1/1 Look at the chart.
    2 2000 5000 clean trial 2
    3 5000 7000 spoken instruction 3 1/1 What did you see?
    OK

A trial begins when an instruction in its place would, and outlasts its connection. While it runs, only urgent notices are spoken. `REPEAT` never repeats one, and a repeat goes ahead of those that are waiting.

| State | What it means |
|-|-|
| `waiting` | It hasn't begun, so it has no `start` or `end`. |
| `running` | `end` is its planned end. It stays `running` even if it's disturbed. |
| `clean` | It's over, and no urgent notice or pause began while it ran. |
| `spoiled` | It's over, and one did. |
| `cancelled` | `FINISH` came before it began, so it has no `start` or `end`. |

A trial gets its line in the transcript once it's over. A number that isn't a trial's, or whose trial has been forgotten, gets `ERR no_trial`.

## Limits and memory
- There can be 256 stations, and a message can have 8 KiB.
- A station's queue of instructions holds 5,000 sentences or 1 MiB, and so does its queue of urgent notices. That 1 MiB counts each message both as written and as spoken, so about 512 KiB of plain text fits, and less if it's spelled or full of numbers. After `ERR queue_full`, let some be spoken and send the message again.
- A station can have 1,000 waiting or running trials, and remembers the last 1,000 to end or be cancelled.
- A transcript keeps its latest 8 MiB. Nothing is saved to disk, so read it before you close the station or stop the server.

The server may use the machine's or the container's memory, or as much as `STET_MEMORY` says. It needs at least `64M`, and exits with 2 if it has less. However full it is, every request on a connection that it accepted gets its reply. For that, it counts memory as taken before it's used:
- 192 KiB for each connection, and never for fewer than 32.
- The transcript lines of all that's queued.
- 6 MiB for the request that it's working on.

| Share of the limit that's taken | What's refused |
|-|-|
| 70% | Instructions, updates, repeats, trials and `RATE` get `ERR no_memory`. |
| 72% | A new connection gets `BYE full`, unless fewer than 32 are open. |
| 73% | New stations get `ERR no_memory`. So do urgent notices, a long one sooner than a short one. |
| 74% | So does the start of a pause or a silent period. |

On any connection that it accepted, you can still join a station, end its pause or silent period, hear what's queued, wait for or finish its trials, read its transcript and `CLOSE` it, which frees its memory.

A new connection also gets `BYE full` once there's one for every 384 KiB of the limit. So `64M` has room for 170 connections, or for 40 and about 85,000 short sentences. Allow `256M` for two connections at each of 256 stations.

## Word tables
words.json has English and Hindi, both in lakhs and crores. To add a language, add an entry with its words for 0 to 99, its scales, and its words for "point" and "minus". src/language.stet describes the optional fields. The server doesn't start if a table is malformed, or has a tag that `HELLO` couldn't ask for.

A table has these limits:
- `symbols` and `between_numbers` use only single characters that aren't letters. Other keys, such as "x", "Δ" and "cm", are ignored without a warning. So list × in place of x, and write the others as words in the message.
- An ordinal matches only its own digits, so "2रा" doesn't cover "२रा". List each form that you use.
- A tag falls back only to its first part. So `hi-Latn-IN` gets `hi` even if there's a `hi-Latn`, and `ta` doesn't get `ta-IN`. Ask for a tag as `LANGUAGES` lists it.

## Where text is misread
"Go to Room No. 5 now.", "Dr. A. K. Sharma will see you." and "Come at 10 a.m. tomorrow." are one sentence each. The numbers in 15-01-2027, P-017-2 and 100 (5) are read with commas between them. But text can't always settle what's meant, and the server follows the rules here and in NOTES.md without guessing further.

### Sentences and abbreviations
A wrong split matters because an interrupted instruction resumes there.
- An abbreviation has to be in that language's table, and match in case. So "room no. 5", "₹. 500" and "Sph. -2.50" each split at the dot, and in Hindi so do "नं. 5" and "Dr. Rao". Add the abbreviation to the table as you type it, or leave out its dot.
- Initials split if they have no title, as in "A. K. Sharma", or no space between them, as in "Dr. A.K. Sharma". Write "Dr. A. K. Sharma".
- A sentence that begins in lowercase after a dot joins the one before, so give it a capital.
- A | counts as a danda in every language, so it also ends a sentence in "Trial 3 | Block 2". Use a comma there.

### Minus signs
- A hyphen isn't spoken before a fraction such as ½ or a currency's sign, as in -½ and -₹500. Write -0.5 and "minus ₹500".
- A hyphen straight after a letter, its dot or ॰ isn't a minus sign, as in B-2 and No.-5. So "Sph.-2.50" and "SPH-2.50" lose theirs. Write "SPH -2.50", or use the sign −.
- The hyphen inside -2.50-0.75 or 6/6-2 is read as "to", and -2--1 loses its second minus. Put a space before the minus, or use the sign −.
- "Time:-10 minutes" and "50 %-60 %" each gain a "minus". Write "Time: 10 minutes" and 50%-60%.

### Ranges, fractions and lists
- ₹500-₹600 gets no "to". Write ₹500-600.
- A dash or a slash with spaces around it isn't spoken, so 20 - 25 and 6 / 60 get only a comma. Write 20-25 and 6/60.
- 1-1/2 is read as a range, and so is a phone number such as 98765-43210. Write 1.5, and put spaces between a phone number's digits.
- 25,50,100 is read as one number, in lakhs. Put a space after each comma of a list.

### Dots before numbers
- A dot straight after a letter, a closing bracket, % or ° isn't a decimal point, as in "80%.20 trials". Nor is one after a quote that directly follows one of those or a digit. So a fraction there needs its zero or a space. After any other sign or a second quote, a stop needs its space.
- ₹.500 is five hundred rupees, so paise need their zero, as in ₹0.50. But the dots in "Rs .500" and "रु०.50" are decimal points. Write "Rs. 500" and "रु० 50".
- The dots in a date such as 15.01.2027 are read as decimal points. Write 15-01-2027.

### Digits and ordinals
- An ordinal that isn't in the table keeps its ending, so 101st is "one hundred one st". Add it to the table, or write it in words.
- Straight after a Devanagari letter or its marks, ० counts as the abbreviation sign ॰, as in रु०500. So a number that begins with ० needs a space after a word.

## What's proved
These rules are proved for one station's voice (src/voice.stet and src/station.stet), given the times, sentences and commands that reach it.

### Messages
- An accepted message's sentences are all queued, in order. An instruction or an urgent notice goes behind the others of its kind, and a refused message changes nothing.
- A sentence of an instruction or an urgent notice leaves its queue only by being spoken to its end, in the queue's order.
- An interrupted instruction keeps its place, and its unfinished sentence takes its full time again.
- A repeat is queued as an instruction. It removes and reorders no others, and doesn't interrupt the sentence under way.
- While there's an urgent notice, the voice is saying the oldest, even in a trial, and nothing cuts it off.
- Once there's a newer progress update, no sentence of an older one is begun. An older one's sentence under way is dropped if it's cut off. None of the newest update is ever dropped.
- No sentence of an update is begun while an instruction or a trial is waiting.
- The voice is never quiet while it has something that it may say, or a trial that may begin.

### A new rate
- Every queued sentence takes it, except an urgent notice's sentence that's under way. Their words and order stay the same.
- It cuts off the sentence under way, unless that's an urgent notice's or would take the same time. An instruction's sentence then begins again at once. A sentence that isn't cut off ends when it would have.
- It drops nothing, unless it cuts off an update that already has a newer one behind it.

### Silence and trials
- During a pause, a silent period or a trial, only urgent notices are spoken. Only `RESUME` ends a pause, and only `SILENCE OFF` ends a `SILENCE ON`.
- A trial begins only once every instruction that was sent before it has been heard. A later `REPEAT` can still say one again after the trial.
- Nothing is spoken between a clean trial's start and its end, and no two trials overlap.
- A running trial goes on until its planned end, or until the voice is told to finish it. An urgent notice or the start of a pause spoils it, and nothing else does.

### The transcript, and closing
- Every sentence that ends or is cut off is given to the transcript once, with the times when it began and stopped. It counts as spoken only if it had its full time. No two ever overlap.
- A station is free to close exactly when it has nothing left to say, has no waiting or running trial, and is in neither a pause nor a silent period.

## What's only tested
- **What reaches the voice.** Tests check that every accepted `RATE` does, even when no instruction is queued, that `FINISH` ends the trial that it names, and that no other command ends one early.
- **Text.** Nothing is proved about splitting sentences, reading numbers, spelling, or how long a sentence takes. Generated numbers are read back from their words, with their signs and fractions. Where sentences end, and what is heard between numbers, are tested on text that's generated from each kind of word and sign. The Hindi table's words are checked only for being distinct, apart from a few examples.
- **The transcript's lines, and which instruction is repeated and when.** A station's whole transcript is compared with a model's on generated sessions, at any rate and to the millisecond. A cut sentence's words, paging and discarding have tests of their own.
- **The rest of a trial's life.** The same model checks that an accepted trial runs unless it's cancelled, that it's planned for the time that was asked, that later instructions and trials wait for it to begin, and which state is reported for it. What `WAIT BEGIN` and `WAIT END` reply, and when, is tested over the wire.
- **`WAIT`.** It has to get the first quiet, with the status as it was then. The time is compared with the same model's, and the reply with what another program saw on generated sessions.
- **The server.** Tests on a simulated network check that each command reaches its station at the right time, that `CLOSE` forgets only a station that's free to close, that `RATE` sets its own connection's rate and no other's, that a message within the limits is accepted, and what's refused when memory is short. Scripts run the built server at its limits, and check that it won't start with under 64M.
- **A full server's replies.** Scripts fill 64M with each kind of work and with connections, and then use them all. Generated sessions check that a station sets aside enough for its transcript's text. The other amounts that are set aside come from measuring, with the supplied word tables.

The server checks as it runs that a sentence takes some time, that a repeat's number is no lower than its original's, and that a station's clock never goes back.

## Running the checks
These run the proofs, the tests and the scripts in test/:

    stet prove --thorough
    stet test --thorough --scripts

slow/repeats.stet fills a server with repeats, and hears them all to their ends. It takes about five minutes, so it's run by hand, after any change to how memory is used. It exits with 0 if every request got its reply.

    stet build
    stet build slow/repeats.stet -o tmp/repeats
    (cd tmp && PROGRAM="$PWD/main" PORT=6561 ./repeats)

## The files
In src/:
- **main**, **talk**, **protocol** and **session** start the server, and read, parse and answer requests. **refusal** lists the reasons for an `ERR`.
- **state** is what the connections share. Its parts in state/ keep the open **stations**, the **seats** for connections and the **watches** for `WAIT`. **memory** decides what there's room for.
- A **station** has a **voice** and a **transcript**, and remembers what `REPEAT` repeats and how its trials ended. The voice also runs each **trial**, and voice/specs.stet defines the terms of its claims.
- **speech** prepares a message, using **sentences**, **reading**, **numbers** and a **language**'s table. **characters** says what each character stands for.
- A module's tests are in its .tests file, and dots.tests has those of a dot before a number. scenes/ tests the whole server over the wire, with a file for each subject. main.tests, pages.tests and supplied.tests hold helpers.

The scripts in test/ run the built server, with the helpers in client.stet and filling.stet:
- **run** tries a real clock, the most stations and the largest messages.
- **memory_minimum** checks what 64M has room for, and that less is refused.
- **memory_refusals** checks what's refused as memory runs out, and what still works.
- **memory_crowd** has many programs use a full server at once.
- **memory_backlog** sees a full server's trials and repeats to their ends.

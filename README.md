# Spoken Prompt Server

A TCP speech queue for a vision study's testing stations. It splits messages into sentences, puts their numbers into words, speaks them on a simulated voice, and keeps a timed transcript. Everything is in memory, and there's no sign-in, so listen only on a network that you trust.

    stet build
    tmp/main --listen 127.0.0.1:6560 --words words.json

Then try it from bash:

    exec 3<>/dev/tcp/127.0.0.1/6560
    printf '%s\n' 'HELLO booth-1 ta,en 120' INSTRUCTION 'Sit down. Read line 12.' . >&3
    sleep 1.7
    printf '%s\n' URGENT 'Please wait.' . WAIT TRANSCRIPT QUIT >&3
    cat <&3

Apart from the exact times, that prints:

    OK language=en rate=120 opened=2027-01-07T09:00:00.123456Z
    OK message=1 sentences=2
    OK message=2 sentences=1
    OK now=4200 speaking=nothing urgent=0 instruction=0 progress=0 pause=off silence=off
    OK lines=4 remaining=0
    1 0 1000 spoken instruction 1 1/2 Sit down.
    2 1000 1700 cut instruction 1 2/2 Read
    3 1700 2700 spoken urgent 2 1/1 Please wait.
    4 2700 4200 spoken instruction 1 2/2 Read line twelve.
    OK

## The protocol
Lines are UTF-8, and end with LF or CR LF. Each command gets `OK …`, or `ERR reason` and changes nothing. src/refusal.stet lists the reasons. A line that isn't a command closes the connection. The server may also close it with `BYE stopping`, `BYE timeout` or `BYE full`.

| Command | What it does |
|-|-|
| `LANGUAGES` | Lists the languages that have word tables. |
| `HELLO station languages rate` | Opens or joins a station, whose name is up to 64 of `a-z 0-9 - _`. You get the first of your languages that has a table, and the nearest rate from 60 to 300 words a minute. Send it again to change them for your later messages. |
| `INSTRUCTION`, `PROGRESS`, `URGENT` | Queues the lines that follow, up to one that's only a dot. Double the dot that begins any other line. |
| `PAUSE`, `RESUME` | Begins or ends a pause. |
| `SILENCE ON`, `SILENCE OFF` | Begins or ends a silent test period. |
| `TRIAL milliseconds` | Queues a silent test period of 100 to 600000 ms among the instructions, and gives its number as `message=N`. |
| `WAIT BEGIN N limit`, `WAIT END N limit` | Gives trial N's state once it has begun or ended, or is cancelled, or `limit` milliseconds (0 to 600000) have passed. Your later commands wait too. |
| `FINISH N` | Ends trial N now if it's running, or cancels it if it's waiting, and gives its state. |
| `REPEAT` | Says the instruction that was begun last once more, at your rate and in your spelling mode. |
| `RATE number` | Gives the nearest rate from 60 to 300 to all that the station has queued, whoever sent it, and to your later messages and repeats. It replies `OK rate=N`. |
| `SPELL ON`, `SPELL OFF` | Sets whether your next messages are spelled out. Urgent notices never are. |
| `STATUS` | Gives the time, what's being spoken, and how many sentences of each kind are unfinished. While there are waiting or running trials, it ends with `trials=COUNT running=N`, or `running=none`. |
| `WAIT` | Gives the status as it was when the voice first went quiet, which may be because of a pause or a trial, whatever any program sends next. Your later commands wait too, so use another connection for urgent notices. |
| `TRANSCRIPT [number]` | Gives a page of the transcript, from that line or the oldest. `remaining` counts the lines after the page. |
| `CLOSE` | Forgets the station and its transcript, unless it's speaking, paused or in a silent period, or has a waiting or running trial. |
| `QUIT` | Ends the connection. The station goes on speaking. |

Several programs can join one station. They share its voice, and each has its own language, rate and spelling mode. Urgent notices go first, then instructions, then progress updates.

`RATE` takes effect at once. The sentence under way is cut off and begins again at the new rate, unless that gives it the same time as before, so sending a rate twice does no harm. Pauses, silent periods and trials go on as they were. There are two exceptions:
- An urgent notice is never cut off. Its sentence under way ends at the old rate.
- An update that's cut off waits behind any instructions and trials, and is replaced if a newer one has come.

An abandoned `WAIT` keeps its connection until the voice is quiet, even if its program has hung up, and one for a trial keeps it for up to its limit. Enough of them can fill the server, and then a new connection gets `BYE full`. So a program should keep one connection open for urgent notices.

A transcript line is `number start end event`, with times in milliseconds since the station opened. The events are:

    spoken KIND MESSAGE SENTENCE/COUNT WORDS
    cut KIND MESSAGE SENTENCE/COUNT WORDS-THAT-WERE-FINISHED
    replaced progress MESSAGE
    repeat instruction MESSAGE as NEW-MESSAGE
    pause on, pause off, silence on, silence off
    rate N
    clean trial N, spoiled trial N, cancelled trial N

A message can have 8 KiB, and there can be 256 stations. At each, 5,000 sentences or 1 MiB of instructions can wait, and as much of urgent notices. A station can also have 1,000 waiting or running trials, and remembers the last 1,000 to end or be cancelled. A transcript keeps its latest 8 MiB.

The server may use the machine's or the container's memory, or as much as `STET_MEMORY` says. It needs at least `64M`, and exits with 2 if it has less. However full it is, every request on a connection that it accepted gets its reply. For that, it counts memory as taken before it's used:
- 192 KiB for each connection, and never for fewer than 32.
- The transcript lines of all that's queued.
- 6 MiB for the request that it's working on.

| Share of the limit that's taken | What's refused |
|-|-|
| 70% | Instructions, updates, repeats, trials and `RATE` get `ERR no_memory`. |
| 72% | A new connection gets `BYE full`, unless fewer than 32 are open. |
| 73% | New stations get `ERR no_memory`. So do urgent notices, a long one sooner than a short one. |
| 74% | So does the start of a pause or a silent period. |

On any connection that it accepted, you can still join a station, end its pause or silent period, hear what's queued, wait for or finish its trials, read its transcript and `CLOSE` it, which frees its memory.

A new connection also gets `BYE full` once there's one for every 384 KiB of the limit. So `64M` has room for 170 connections, or for 40 and about 85,000 short sentences. Allow `256M` for two connections at each of 256 stations.

## Trials
A trial is a silent test period that waits its turn and ends by itself. This queues an instruction, three seconds of silence and a question, and learns when to show the picture and how the trial went:

    exec 3<>/dev/tcp/127.0.0.1/6560
    printf '%s\n' 'HELLO booth-2 en 120' INSTRUCTION 'Look at the chart.' . 'TRIAL 3000' \
      INSTRUCTION 'What did you see?' . 'WAIT BEGIN 2 9000' 'WAIT END 2 9000' WAIT TRANSCRIPT QUIT >&3
    cat <&3

Apart from the exact times, that prints:

    OK language=en rate=120 opened=2027-01-08T09:00:00.123456Z
    OK message=1 sentences=1
    OK message=2
    OK message=3 sentences=1
    OK trial=2 state=running start=2000 end=5000 now=2000
    OK trial=2 state=clean start=2000 end=5000 now=5000
    OK now=7000 speaking=nothing urgent=0 instruction=0 progress=0 pause=off silence=off
    OK lines=3 remaining=0
    1 0 2000 spoken instruction 1 1/1 Look at the chart.
    2 2000 5000 clean trial 2
    3 5000 7000 spoken instruction 3 1/1 What did you see?
    OK

A trial begins when an instruction in its place would, and outlasts its connection. While it runs, only urgent notices are spoken. `REPEAT` never repeats one, and a repeat goes ahead of those that are waiting.

| State | What it means |
|-|-|
| `waiting` | It hasn't begun, so it has no `start` or `end`. |
| `running` | `end` is its planned end. It stays `running` even if it's disturbed. |
| `clean` | It's over, and no urgent notice or pause began while it ran. |
| `spoiled` | It's over, and one did. |
| `cancelled` | `FINISH` came before it began, so it has no `start` or `end`. |

A trial gets its line in the transcript once it's over. A number that isn't a trial's, or whose trial has been forgotten, gets `ERR no_trial`.

## Word tables
words.json has English and Hindi, both in lakhs and crores. To add a language, add an entry with its words for 0 to 99, its scales, and its words for "point" and "minus". src/language.stet describes the optional fields. The server doesn't start if a table is malformed, or has a tag that `HELLO` couldn't ask for.

## Where text is misread
"Go to Room No. 5 now.", "Dr. A. K. Sharma will see you." and "Come at 10 a.m. tomorrow." are one sentence each. The numbers in 15-01-2027, P-017-2 and 100 (5) are read with commas between them. But text can't always settle what's meant, and the server follows the rules in NOTES.md without guessing further:
- A sentence that begins in lowercase after a dot joins the one before.
- Initials with no title still split, as in "A. K. Sharma". So do initials with no space between them, as in "Dr. A.K. Sharma".
- A phone number such as 98765-43210 is read as a range.
- The hyphen inside -2.50-0.75 is read as "to", and -2--1 loses its second minus. Put a space before the hyphen, or write the sign as −.
- A hyphen straight after a letter, its dot or ॰ isn't a minus sign, as in B-2 and No.-5. So "Sph.-2.50" and "SPH-2.50" need a space before the hyphen, or the sign −.
- A dash or a slash with spaces around it isn't spoken, so 20 - 25 and 6 / 60 get only a comma. Write 20-25 and 6/60.
- A dot straight after a letter, a closing bracket, % or ° isn't a decimal point, as in "80%.20 trials". Nor is one after a quote that directly follows one of those or a digit. So a fraction there needs its zero or a space. After any other sign or a second quote, a stop needs its space.
- ₹.500 is five hundred rupees, so paise need their zero, as in ₹0.50.
- Straight after a Devanagari letter or its marks, ० counts as the abbreviation sign ॰, as in रु०500. So a number that begins with ० needs a space after a word.
- A | counts as a danda in every language, so it also ends a sentence in "Trial 3 | Block 2".
- The dots in a date such as 15.01.2027 are read as decimal points.

## What's proved
These rules are proved for one station's voice (src/voice.stet and src/station.stet), given the times, sentences and commands that reach it.

Messages:
- An accepted message's sentences are all queued, in order. An instruction or an urgent notice goes behind the others of its kind, and a refused message changes nothing.
- A sentence of an instruction or an urgent notice leaves its queue only by being spoken to its end, in the queue's order.
- An interrupted instruction keeps its place, and its unfinished sentence takes its full time again.
- A repeat is queued as an instruction. It removes and reorders no others, and doesn't interrupt the sentence under way.
- While there's an urgent notice, the voice is saying the oldest, even in a trial, and nothing cuts it off.
- Once there's a newer progress update, no sentence of an older one is begun. An older one's sentence under way is dropped if it's cut off. None of the newest update is ever dropped.
- No sentence of an update is begun while an instruction or a trial is waiting.
- The voice is never quiet while it has something that it may say, or a trial that may begin.

A new rate:
- Every queued sentence takes it, except an urgent notice's sentence that's under way. Their words and order stay the same.
- It cuts off the sentence under way, unless that's an urgent notice's or would take the same time. An instruction's sentence then begins again at once. A sentence that isn't cut off ends when it would have.
- It drops nothing, unless it cuts off an update that already has a newer one behind it.

Silence and trials:
- During a pause, a silent period or a trial, only urgent notices are spoken. Only `RESUME` ends a pause, and only `SILENCE OFF` ends a `SILENCE ON`.
- A trial begins only once every instruction that was sent before it has been heard. A later `REPEAT` can still say one again after the trial.
- Nothing is spoken between a clean trial's start and its end, and no two trials overlap.
- A running trial goes on until its planned end, or until the voice is told to finish it. An urgent notice or the start of a pause spoils it, and nothing else does.

The transcript, and closing:
- Every sentence that ends or is cut off is given to the transcript once, with the times when it began and stopped. It counts as spoken only if it had its full time. No two ever overlap.
- A station is free to close exactly when it has nothing left to say, has no waiting or running trial, and is in neither a pause nor a silent period.

These are only tested:
- **What reaches the voice.** That every accepted `RATE` does, even when no instruction is queued. That `FINISH` ends the trial that it names, and that no other command ends one early.
- **Text.** Splitting sentences, reading numbers, spelling, and how long a sentence takes. Generated numbers are read back from their words, with their signs and fractions. Where sentences end, and what is heard between numbers, are tested on text that's generated from each kind of word and sign. The Hindi table's words are checked only for being distinct, apart from a few examples.
- **The transcript's lines,** including a cut sentence's words, paging and discarding, and **which instruction is repeated and when.** A station's whole transcript is compared with a model's on generated sessions, at any rate and to the millisecond.
- **The rest of a trial's life.** That an accepted trial runs unless it's cancelled, that it's planned for the time that was asked, that later instructions and trials wait for it to begin, and which state is reported for it. These are compared with the same model. What `WAIT BEGIN` and `WAIT END` reply, and when, is tested over the wire.
- **`WAIT`.** That it gets the first quiet, with the status as it was then. The time is compared with the same model's, and the reply with what another program saw on generated sessions.
- **The server.** That each command reaches its station at the right time, that `CLOSE` forgets only a station that's free to close, that `RATE` sets its own connection's rate and no other's, that a message within the limits is accepted, and what's refused when memory is short. test/run.stet runs the built server at its limits, and test/memory_refusals.stet until it's out of memory. test/memory_minimum.stet checks what 64M has room for, and that the server won't start with less.
- **That a full server still answers.** test/memory_crowd.stet and test/memory_backlog.stet fill 64M with each kind of work and with connections, and then use them all. slow/repeats.stet speaks a full server's queues to their ends. Generated sessions check that a station sets aside enough for its transcript's text. The other amounts that are set aside come from measuring, with the supplied word tables.

That a sentence takes some time, that a repeat's number is no lower than its original's, and that a station's clock never goes back, are checked at run time.

## The source
- **main**, **talk**, **protocol** and **session** start the server, and read, parse and answer requests.
- **state** has the open stations, and **memory** decides what there's room for. A **station** has a **voice** and a **transcript**. The voice also runs each **trial**.
- **speech** prepares a message, using **sentences**, **reading**, **numbers**, **characters** and a **language**'s table.

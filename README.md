# Spoken Prompt Server

A TCP speech queue for a vision study's testing stations. It splits messages into sentences, puts their numbers into words, speaks them on a simulated voice, and keeps a timed transcript. Everything is in memory, and there's no sign-in, so listen only on a network that you trust.

    stet build
    tmp/main --listen 127.0.0.1:6560 --words words.json

Then try it from bash:

    exec 3<>/dev/tcp/127.0.0.1/6560
    printf '%s\n' 'HELLO booth-1 ta,en 120' INSTRUCTION 'Sit down. Read line 12.' . >&3
    sleep 1.7
    printf '%s\n' URGENT 'Please wait.' . WAIT TRANSCRIPT QUIT >&3
    cat <&3

Apart from the exact times, that prints:

    OK language=en rate=120 opened=2027-01-07T09:00:00.123456Z
    OK message=1 sentences=2
    OK message=2 sentences=1
    OK now=4200 speaking=nothing urgent=0 instruction=0 progress=0 pause=off silence=off
    OK lines=4 remaining=0
    1 0 1000 spoken instruction 1 1/2 Sit down.
    2 1000 1700 cut instruction 1 2/2 Read
    3 1700 2700 spoken urgent 2 1/1 Please wait.
    4 2700 4200 spoken instruction 1 2/2 Read line twelve.
    OK

## The protocol
Lines are UTF-8, and end with LF or CR LF. Each command gets `OK …`, or `ERR reason` and changes nothing. src/refusal.stet lists the reasons. A line that isn't a command closes the connection. The server may also close it with `BYE stopping`, `BYE timeout` or `BYE full`.

| Command | What it does |
|-|-|
| `LANGUAGES` | Lists the languages that have word tables. |
| `HELLO station languages rate` | Opens or joins a station, whose name is up to 64 of `a-z 0-9 - _`. You get the first of your languages that has a table, and the nearest rate from 60 to 300 words a minute. Send it again to change them. |
| `INSTRUCTION`, `PROGRESS`, `URGENT` | Queues the lines that follow, up to one that's only a dot. Double the dot that begins any other line. |
| `PAUSE`, `RESUME` | Begins or ends a pause. |
| `SILENCE ON`, `SILENCE OFF` | Begins or ends a silent test period. |
| `REPEAT` | Says the instruction that was begun last once more, at your rate and in your spelling mode. |
| `SPELL ON`, `SPELL OFF` | Sets whether your next messages are spelled out. Urgent notices never are. |
| `STATUS` | Gives the time, what's being spoken, and how many sentences of each kind are unfinished. |
| `WAIT` | Gives the status once the voice is quiet, which may be because of a pause. Your later commands wait too, so use another connection for urgent notices. |
| `TRANSCRIPT [number]` | Gives a page of the transcript, from that line or the oldest. `remaining` counts the lines after the page. |
| `CLOSE` | Forgets the station and its transcript, unless it's speaking, paused or in a silent period. |
| `QUIT` | Ends the connection. The station goes on speaking. |

Several programs can join one station. They share its voice, and each has its own language, rate and spelling mode. Urgent notices go first, then instructions, then progress updates.

A transcript line is `number start end event`, with times in milliseconds since the station opened. The events are:

    spoken KIND MESSAGE SENTENCE/COUNT WORDS
    cut KIND MESSAGE SENTENCE/COUNT WORDS-THAT-WERE-FINISHED
    replaced progress MESSAGE
    repeat instruction MESSAGE as NEW-MESSAGE
    pause on, pause off, silence on, silence off

A message can have 8 KiB, and there can be 256 stations. At each, 5,000 sentences or 1 MiB of instructions can wait, and as much of urgent notices. A transcript keeps its latest 8 MiB.

## Word tables
words.json has English and Hindi, both in lakhs and crores. To add a language, add an entry with its words for 0 to 99, its scales, and its words for "point" and "minus". src/language.stet describes the optional fields. The server doesn't start if a table is malformed.

## Where text is misread
"Go to Room No. 5 now.", "Dr. A. K. Sharma will see you." and "Come at 10 a.m. tomorrow." are one sentence each. The numbers in 15-01-2027 and P-017-2 are read with commas between them. But text can't always settle what's meant, and the server follows the rules in NOTES.md without guessing further:
- A sentence that begins in lowercase after a dot joins the one before.
- Initials with no title still split, as in "A. K. Sharma". So do initials with no space between them, as in "Dr. A.K. Sharma".
- A phone number such as 98765-43210 is read as a range.
- The dots in a date such as 15.01.2027 are read as decimal points.

## What's proved
These are about one station's voice (src/voice.stet), for the sentences and times that it's given.
- An instruction's or an urgent notice's sentence leaves its queue only by being spoken to its end, in the queue's order. New ones go to the back, and a repeat removes and reorders none.
- An interruption leaves the instructions as they were, so the unfinished sentence is the next of them, and it takes its full time again.
- During a pause or a silent period, only urgent notices are spoken. Each lasts until it's ended itself.
- While there's an urgent notice, the voice is saying the oldest, and nothing cuts it off.
- When a progress update arrives, all that's left of older ones is a sentence that's under way.
- The voice is never quiet while it has something that it may say.

The rest is only tested. That includes splitting sentences, reading numbers, spelling, which instruction is repeated and when, dropping an outdated update that's cut off, the transcript's text and times, the limits, and that each command reaches the voice. A station is compared with a word-by-word model on generated sessions, and generated numbers are read back from their words. Where sentences end, and what is heard between numbers, are tested on text that's generated from each kind of word and sign.

## The source
- **main**, **talk**, **protocol** and **session** start the server, and read, parse and answer requests.
- **state** has the open stations. A **station** has a **voice** and a **transcript**.
- **speech** prepares a message, using **sentences**, **reading**, **numbers** and a **language**'s table.

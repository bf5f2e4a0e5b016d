# Reviews

## 2027-01-06, at d4eb1c9

One bug, of speed. I found no wrong holder, double booking, lost part or panic in the command.

**Tried, through the built command:** bookings at a deadline, at a split and at an absence's last microsecond; bookings at the same instant as acceptances and back-outs; repeated bookings; backing out of a whole, booking its parts and then canceling it; empty, non-Latin and control-character names; a BOM, CR LF, bad UTF-8, a file cut short, duplicate keys and a line of 400,000 windows; times with offsets and from year 0 to 9999; extreme options; and large files, of up to 141,750 parts or 900,000 acceptances at one instant. **Through a caller of the library:** bookings ahead of a late tick, refused bookings, and repeated replies among new ones.

### Bug: covering long absences day by day takes minutes, where README.md says seconds

**Input.** 1,000 substitutes and 150 absences of 190 daily parts. Nobody takes a whole, so each is split, and the office books each day's part that morning. Run `python3 make.py 150 > year.jsonl`, and then `tmp/main year.jsonl`, where make.py is:

    import datetime, json, sys
    count = int(sys.argv[1])
    at = lambda d, h: (datetime.datetime(2027, 1, 11) + datetime.timedelta(d, hours=h)).isoformat() + "Z"
    line = lambda **fields: print(json.dumps(fields))
    days = [dict(start=at(d, 8), end=at(d, 16)) for d in range(1, 191)]
    for n in range(1000):
        line(at=at(0, 0), type="substitute", name=f"p{n}", qualifications=[], available=days)
    for n in range(count):
        line(at=at(0, 6), type="absence", id=f"w{n}", needs=[], parts=days)
    for d in range(1, 191):
        for n in range(count):
            line(at=at(d, 7), type="book", absence=f"w{n}/{d}", name=f"p{n}")
    line(at=at(191, 0), type="tick")

**Right answer.** The table, in seconds. README.md says that "150 absences of 190 parts each, among 1,000 substitutes, take about as long as that year of 38,000", which took 3.5 s here. It does warn that a call's time grows with the open searches, but its worst figure for that is "over a minute", for 38,000 of them, and this has 28,500.

**What it did.** It printed the right totals after 437 s, and used 9.3 GB. Without the `book` lines, the same file takes 23 s and as much memory, though everyone is still asked for every part. 30 absences take 19 s and 1.9 GB, and 60 take 75 s and 3.7 GB, so twice as many take four times as long. With `accept` in place of `book`, 30 take 15 s.

### For the owner to decide

Each of these follows NOTES.md or the ticket, so none is counted as a bug. I saw each happen. The people and 7b are those of the ticket's cases.

1. **A booking can be lost with no error.** Ann holds 7b. The file has her `back_out` at 09:20, and then a `book` of Ann, also at 09:20. The command applies the booking first, as a silent repeat, so she isn't confirmed, the row is UNFILLED and the exit code is 0. If that line books Bob instead, it's refused "as ann holds it", and there's no table. A log that's kept to the minute could have either. Should a back-out go ahead of a booking at its instant?
2. **Someone who is free for the rest of an absence can't be booked.** At 09:20, booking someone who is available from 09:20, or whose other cover ended at 09:15, is refused for 7b, which began at 09:00. In the second case no `substitute` line can put it right. This is NOTES.md's first open question, and it's likely to come up when the office phones round late.
3. **A booking that's delivered twice can undo a back-out.** Dan is booked at 06:05 and backs out at 06:10, and the booking comes again at 06:11. He's confirmed under offer 2, and the office gets no message. A booking has no number, so a retry looks like a new yes.
4. **The office is warned only of a holder's first loss of time.** Dan holds a whole of three parts and stops being available for the first, which brings a warning that names no part. He then stops being available for all three. Nothing is sent, and all three rows stay "covered by dan".
5. **A late no is forgotten.** Bob declines a minute after Ann took 7b. When she backs out, he's asked again.
6. **A row shows only who had an absence at its end.** Booking Bob for 7b just before 12:00 shows "covered by bob" for 09:00 to 12:00. If Dan holds it from the start and backs out at 11:59, it shows UNFILLED. That matters if the table is used for pay.

## 2027-01-06, at f240f20

A second review, of what the first didn't try. One bug of speed, and one small one in a refusal's reason. I found no wrong holder, double booking, lost part or panic. The code hasn't changed since the first review, so its bug is still open.

**Tried, through the built command:** 6,000 random files against a separate model in Python, with up to 35 people and varied waves. It compared every message, the order of each absence's offers, the table and which line is refused, and the program was never at fault. Also other ways of writing a time, nulls and wrong types in fields, deep nesting, UTF-16, and line separators and right-to-left marks in names; a link, a pipe, a folder, a full disk, the same file twice and the command's own output as input; and school years with no preferred people, no replies, long notice, weekly updates of availability, or availability in short windows. **Through a separate project, after `stet add`:** the example; nine events at each of four times that a whole's tick could be late; and saving those events as JSON and applying them to a new desk, which gave the same messages and rows.

### Bug: the same availability takes minutes when it's given in short windows

**Input.** 200 substitutes who are free from 08:00 to 16:00 for a school year, given as windows that touch, as a calendar might export them. Five long leaves of 60 daily parts stay on offer while 5,200 ordinary absences are accepted. Run `python3 slots.py 15 > year.jsonl`, and then `tmp/main year.jsonl -m`, where 15 is a window's minutes and slots.py is:

    import datetime, json, sys
    minutes = int(sys.argv[1])
    at = lambda d, m: (datetime.datetime(2027, 1, 11) + datetime.timedelta(d, minutes=m)).isoformat() + "Z"
    line = lambda **fields: print(json.dumps(fields))
    span = lambda d, m=480, length=480: dict(start=at(d, m), end=at(d, m + length))
    free = [span(d, m, minutes) for d in range(190) for m in range(480, 960, minutes)]
    for n in range(200):
        line(at=at(0, 0), type="substitute", name=f"p{n}", qualifications=[], available=free)
    for n in range(5):
        line(at=at(0, 0), type="absence", id=f"leave{n}", needs=[], parts=[span(d) for d in range(130, 190)], deadline=at(130, 0))
    for d in range(130):
        for n in range(40):
            line(at=at(d, 360 + n), type="absence", id=f"a{d}-{n}", needs=[], preferred=[f"p{n}"], **span(d))
            line(at=at(d, 360.5 + n), type="accept", absence=f"a{d}-{n}", name=f"p{n}")
    line(at=at(190, 0), type="tick")

**Right answer.** The same output in seconds, whatever the windows' length. NOTES.md says that windows that touch count as one. README.md allows for time "in proportion to its parts times their windows", which would be about 16 s for 32 times the windows. No more than six searches are open until the leaves are split.

**What it did.** The output was the same each time. It took 0.5 s with windows of 480 minutes, 21 s with 60, 66 s with 30 and 247 s with 15, so twice the windows take three to four times as long. Without the five leaves, the last file's table takes 1 s. A year of 38,000 absences and 1,000 substitutes, with ten such leaves of 100 parts, took 38 s with daily windows, and I stopped it after 300 s with hourly ones.

### Small bug: a booking is refused as "split" for a whole that hasn't been

**Input.** Only a caller of the library whose tick is late can meet this. Ann and Bob are available from 00:00 to 15:00. At 00:00, w is reported, with Ann preferred, in parts from 08:00 to 09:00, 10:00 to 11:00 and 12:00 to 13:00. No tick comes. At 09:00 the caller applies `:book("w", "ann")`, or `:book("w/3", "ann")`.

**Right answer.** Both are refused, as NOTES.md says, but each with a true reason, as the ticket asks. The first should say something like that one of its parts has ended.

**What it did.** The first gets "ann can't be booked for w, as it was split into parts". The second, which that reason invites, gets "ann can't be booked for w/3, as its absence hasn't been split". So the office is sent from each to the other until some event brings the split about.

### For the owner to decide

These add to the first review's six. Each follows NOTES.md or README.md, and I saw each happen. Ann and Bob are available from 08:00 to 18:00, and 7b is from 09:00 to 12:00.

7. **A misspelled back-out leaves the row covered.** Ann holds 7b, and a `back_out` names "Ann" for "ann", or "7B" for "7b". The office isn't told, the row is "covered by ann" and the exit code is 0. Only `--messages` shows "there's no such offer". The same slip in a `book` is a bad line. Should the command warn of a reply that names an unknown person or absence?
8. **A harmless update uses up the office's one warning.** Ann holds 7b. At 09:30 her availability is sent again without the time that has passed, and the office hears that she's "not available at that time", though she's free for all the rest. At 10:00 it's cut to end at 10:30, which does leave the class alone, and nothing is sent. This is case 4 above, but for an absence with no parts, and with no real first loss.
9. **A whole can be split for good although someone has just become free for it.** Ann is the only substitute. She backs out of an absence that overlaps 9a, and the next line, with the same `at`, reports 9a in parts. The command applies the report first, so 9a is split at once, and booking her for it a minute later is refused. This comes from the same order of lines as case 1 above.
10. **A tie can leave a class uncovered that had a taker.** 7b and 8c are at the same time, and only Ann is qualified for 8c. At one instant she accepts both, and Bob accepts 7b. She gets 7b, Bob gets nothing, and 8c ends UNFILLED.
11. **Lines that look harmless cost the whole table.** A repeated report is refused as "a different absence" if it lists the same `needs` in another order, or spells out its default deadline. A `cancel` that's entered once the absence has ended is refused too. Each gives exit code 1 and no table.
12. **A search under a new id leaves a false UNFILLED.** 7b is unfilled, so the office reports it again as 7b-again, as NOTES.md advises, and Ann takes that. The table has the one lesson twice, as UNFILLED and as covered. NOTES.md doesn't say to cancel 7b too, which can only be done before it ends.
13. **Long notice is slow, as README.md warns, but more so than it sounds.** The year of 38,000 absences, with a tenth left unanswered, takes 3 s if each is reported that morning, 14 s with two weeks' notice and 68 s with 60 days'. With all of them reported a second apart on the first day and left open, README.md's "over a minute" was 266 s.

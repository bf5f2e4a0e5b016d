# Reviews

## 2027-01-06, at d4eb1c9

One bug, of speed. I found no wrong holder, double booking, lost part or panic in the command.

**Tried, through the built command:** bookings at a deadline, at a split and at an absence's last microsecond; bookings at the same instant as acceptances and back-outs; repeated bookings; backing out of a whole, booking its parts and then canceling it; empty, non-Latin and control-character names; a BOM, CR LF, bad UTF-8, a file cut short, duplicate keys and a line of 400,000 windows; times with offsets and from year 0 to 9999; extreme options; and large files, of up to 141,750 parts or 900,000 acceptances at one instant. **Through a caller of the library:** bookings ahead of a late tick, refused bookings, and repeated replies among new ones.

### Bug: covering long absences day by day takes minutes, where README.md says seconds

**Input.** 1,000 substitutes and 150 absences of 190 daily parts. Nobody takes a whole, so each is split, and the office books each day's part that morning. Run `python3 make.py 150 > year.jsonl`, and then `tmp/main year.jsonl`, where make.py is:

    import datetime, json, sys
    count = int(sys.argv[1])
    at = lambda d, h: (datetime.datetime(2027, 1, 11) + datetime.timedelta(d, hours=h)).isoformat() + "Z"
    line = lambda **fields: print(json.dumps(fields))
    days = [dict(start=at(d, 8), end=at(d, 16)) for d in range(1, 191)]
    for n in range(1000):
        line(at=at(0, 0), type="substitute", name=f"p{n}", qualifications=[], available=days)
    for n in range(count):
        line(at=at(0, 6), type="absence", id=f"w{n}", needs=[], parts=days)
    for d in range(1, 191):
        for n in range(count):
            line(at=at(d, 7), type="book", absence=f"w{n}/{d}", name=f"p{n}")
    line(at=at(191, 0), type="tick")

**Right answer.** The table, in seconds. README.md says that "150 absences of 190 parts each, among 1,000 substitutes, take about as long as that year of 38,000", which took 3.5 s here. It does warn that a call's time grows with the open searches, but its worst figure for that is "over a minute", for 38,000 of them, and this has 28,500.

**What it did.** It printed the right totals after 437 s, and used 9.3 GB. Without the `book` lines, the same file takes 23 s and as much memory, though everyone is still asked for every part. 30 absences take 19 s and 1.9 GB, and 60 take 75 s and 3.7 GB, so twice as many take four times as long. With `accept` in place of `book`, 30 take 15 s.

### For the owner to decide

Each of these follows NOTES.md or the ticket, so none is counted as a bug. I saw each happen. The people and 7b are those of the ticket's cases.

1. **A booking can be lost with no error.** Ann holds 7b. The file has her `back_out` at 09:20, and then a `book` of Ann, also at 09:20. The command applies the booking first, as a silent repeat, so she isn't confirmed, the row is UNFILLED and the exit code is 0. If that line books Bob instead, it's refused "as ann holds it", and there's no table. A log that's kept to the minute could have either. Should a back-out go ahead of a booking at its instant?
2. **Someone who is free for the rest of an absence can't be booked.** At 09:20, booking someone who is available from 09:20, or whose other cover ended at 09:15, is refused for 7b, which began at 09:00. In the second case no `substitute` line can put it right. This is NOTES.md's first open question, and it's likely to come up when the office phones round late.
3. **A booking that's delivered twice can undo a back-out.** Dan is booked at 06:05 and backs out at 06:10, and the booking comes again at 06:11. He's confirmed under offer 2, and the office gets no message. A booking has no number, so a retry looks like a new yes.
4. **The office is warned only of a holder's first loss of time.** Dan holds a whole of three parts and stops being available for the first, which brings a warning that names no part. He then stops being available for all three. Nothing is sent, and all three rows stay "covered by dan".
5. **A late no is forgotten.** Bob declines a minute after Ann took 7b. When she backs out, he's asked again.
6. **A row shows only who had an absence at its end.** Booking Bob for 7b just before 12:00 shows "covered by bob" for 09:00 to 12:00. If Dan holds it from the start and backs out at 11:59, it shows UNFILLED. That matters if the table is used for pay.

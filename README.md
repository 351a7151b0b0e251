# The Island Clockmakers

A timekeeping game for newcomers to running a time server, served as JSON over HTTP. Each player
nurses three drifting clocks, spends a daily allowance on delayed readings from other islands, and
scores each night by the narrowest true claim about the time. The host may secretly spoil a clock.

[GUIDE.md](GUIDE.md) teaches the game and lists every request. The server also serves it at `/`.

## Running it

    stet build
    tmp/main

It listens on `HOST` and `PORT` (127.0.0.1:8080), and saves its data in the folder `DATA` (data).
This plays a first day, in which the host ends the day early:

    send() { curl -s -X "$2" "127.0.0.1:8080$3" -H "Authorization: Bearer $1" ${4:+--json} ${4:+"$4"}; echo; }
    field() { sed "s/.*\"$1\":\"\([^\"]*\)\".*/\1/"; }
    sign_up() { curl -s 127.0.0.1:8080/join -d "name=$1&password=a+long+password" | field token; }

    hana=$(sign_up hana); ann=$(sign_up ann)
    started=$(send $hana POST /games '{"title": "Spring class"}')
    game=/games/$(echo "$started" | field id)
    send $ann POST /islands "{\"name\": \"skye\", \"invitation\": \"$(echo "$started" | field invitation)\"}"

    for from in gannet petrel albatross; do send $ann POST $game/readings "{\"from\": \"$from\"}"; done
    fix=$(send $ann GET $game/island | sed 's/.*"kind":"quartz"[^}]*"suggested_correction":\([-0-9]*\).*/\1/')
    send $ann PATCH $game/clocks/quartz "{\"correction\": $fix}"
    send $ann PUT $game/claim '{"clock": "quartz", "margin": 300}'
    send $hana POST $game/nights '{"day": 1}'

## What's proved

- **A miss scores below any hit,** on any night, and a narrower hit never scores less than a wider
  one. An island's score moves by the points for its claimed clock's face and margin. That each night
  is scored against the right true time is only tested.
- **A reading's range is the other island's answer, widened by the whole round trip.** If the answer
  was right, so is the range, however the delay was split. Its ends are whole ticks. That the answer
  comes from that island's corrected clock, and that an unspoiled lighthouse is right, are only tested.
- **No correction makes a clock run backward.** Whatever its correction, trim and fault, a running
  clock keeps within 1% of the true pace, and nothing else that's done to it sets its face back.
- **No tick has more votes than the best range.** If more than half of the ranges hold the true time,
  so does the majority's range, and both of its ends have a majority. Giving each island just one
  vote is only tested.
- **An island is refused a reading just when it has had its allowance.** Renewing that once a day is
  checked as below.

These cover the calls that return. Turning their results into replies is only tested.

## What's checked as it runs

No change is saved if it would set a clock back, overspend or refund an allowance, skip or repeat a
night, alter a night's outcome, move a score by anything but that night's points, or edit someone
else's island during the day.

## What's only tested

Who may use each route, that games are kept apart, that a spoil stays secret, nightfall by the wall
clock, and that nothing is lost or done twice after a crash or when requests come at once. The true
time is private to src/game.stet, but nothing proves that replies don't give it away. test/run.stet
plays the largest game, of 50 players and 365 nights, on the built server.

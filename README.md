# Daily gas shipping request

A shipper's daily form for a made-up gas pipeline. It balances the gas that's put in against the gas that's taken out and the fuel that the compressors keep, maps the flow through every stretch of pipe, and previews which deliveries would shrink under a capacity cut.

It's a web page with no server, written in Stet. Stet's pages are experimental, and this one has been tried only in Chromium. Your work is saved in the browser, and nothing is sent to a pipeline.

    stet run --watch    # serves it at http://127.0.0.1:8080, and needs Node 22.15 or later
    stet prove          # proves the claims
    stet test           # runs the tests, some of them in Chromium
    stet release        # writes the site to site/dist

## Using it

1. **Request.** Give each delivery a quantity, a contract and a priority, and say what goes in at each source. The page opens with an example that has two mistakes. Problems are listed beside the form, most with a button that mends them.
2. **Trial cutback.** Press a figure on the map, and drag that stretch's limit down. The gas that would be lost is striped in red, all along its route. No quantity changes unless you apply the cut, but a priority that you change there is changed in the request.
3. **Review and file.** File the balanced request, and download it as CSV. If it was a mistake, take it back.

As each cycle closes, the day moves on. Gas starts to flow, and your revisions have to respect it. To move ahead sooner, choose a later cycle at the top. **Next day** goes on to tomorrow, and today stays in the list to be revised. Undo and Redo cover the shown day's draft, but not filing, taking a filing back, starting a day or the passing of time. The **?** button explains the terms, and can start over.

## Several days

The desk keeps up to 40 gas days, each with its own draft, cycle and filings. Every rule on this page applies to each day by itself.

- **The list** gives them in date order, with what's on file and when the cycle closes. It says if tomorrow isn't started. On a phone it says all that in two lines a day. Of the closed days, it folds away all but the latest and the one shown.
- **Choosing a day** shows it, at the same step of the form and with a fresh trial. Each day keeps its own Undo and Redo until the page is reloaded, or another tab changes that day other than by taking a filing back. A half-typed quantity is entered on the day that you're leaving.
- **Each tab keeps its own choice,** even when it's reloaded. A new tab shows the earliest open day, or else the latest.
- **You can start any day that isn't kept and hasn't closed,** up to seven days after today. It begins in the clock's cycle with nothing filed. Its draft is a copy of the shown day's draft, or of one of that day's filings. If another tab has started that date meanwhile, nothing is replaced.
- **The page knows only the filings that it keeps.** On a day that's started after its Evening has closed, nothing counts as flowed, even if you filed for it in another browser or before it was erased. The question warns of that.
- **Next day** goes to the earliest day after the one shown that hasn't closed. It shows that day if it's kept, and otherwise offers to start it, or says that it's too far ahead.
- **Starting over** erases the day that it opens and all later ones, and keeps the earlier ones.
- **A 41st day drops the earliest,** whether you start it or starting over opens it. Time alone drops nothing.
- **A day is erased only if the question named it.** If another tab has since changed which days would go, or has filed or moved on in one of them, nothing is done, and the page says so.
- **If another tab erases the day that's shown,** whatever was half entered or being asked about it comes to nothing. The page says so until you dismiss that, and shows the day that has taken its date, or else the one that a new tab would.
- **The record.** A closed day's review says which filing stood, or that nothing was filed. One CSV has every kept day's latest filing, in date order, and leaves out days with nothing filed.

## What has flowed

A revision takes effect at its cycle's hour, so "flowed" means by then: 0, 5, 9 or 13 of the day's 24 hours. Each delivery is worked out by itself.

- **The quantity that takes effect at an hour is the last one filed in time for it.** One that's replaced before then plays no part. A delivery that isn't on file has a quantity of 0.
- **Gas flows evenly from the last hour at which that quantity changed.** If `before` had flowed by that hour, `start`, then by the hour `now`:

      flowed = before + (quantity − before) × (now − start) ÷ (24 − start)

- **That's rounded up,** since a unit that has partly moved counts as flowed. The rounded figure becomes `before` only when a different quantity takes effect, so a filing that repeats a quantity makes no difference to it.

So 10,000 has flowed 2,084 by 2 pm, 3,750 by 6 pm and 5,417 by 10 pm, whatever else is filed. If it's changed to 9,000 from 2 pm, then by 6 pm it has flowed 2,084 + 6,916 × 4 ÷ 19, which is 3,540.

## Taking a filing back

On a day that hasn't closed, the latest filing has a **Take back** button in the review. Its question names the day and the filing, and says which filing will stand, at how many Dth, or that nothing will be on file.

- **The day goes on as if that filing had never been made.** The one before it stands, and can be taken back in turn. The next filing takes the number that was freed.
- **The draft, its Undo steps and the day's cycle stay as they are,** in other tabs too. Undo doesn't bring a filing back.
- **Taking back never changes what has flowed.** A filing stays if, without it, more or less of any delivery would count as flowed, even one that it withdrew, or if gas that has moved would change its route or its contract. File a revision instead. So gas never keeps a filing from going while the day is in Timely or Evening, or during the cycle that it was filed in. After that it can go only if it has made no difference to what has flowed. Once a filing's gas counts as flowed, which can be from 6 pm the day before, the day can't return to "Nothing filed".
- **Whenever a filing isn't taken back, nothing changes, and the page says why.** Besides gas that has flowed, the day may have closed since the question was asked, or another tab may have erased it, moved it on or changed its filings, even by taking one back and filing the same again. It doesn't matter if another tab has changed only the draft. If a cycle closes while the question is open, what has flowed by the new one decides. Nor is one taken back if this tab's work on the day isn't saved and another tab has saved over it. If the answer is already no when the button is pressed, the page says so without asking.

## The clock

Due times, "today" and "tomorrow" are in US Central time, with its daylight saving, wherever the device is. A gas day always counts as 24 hours, from 9 am.

| Cycle | Closed from | In effect from |
|-|-|-|
| Timely | 1 pm the day before | 9 am |
| Evening | 6 pm the day before | 9 am |
| Intraday 1 | 10 am | 2 pm |
| Intraday 2 | 2:30 pm | 6 pm |
| Intraday 3 | 7 pm | 10 pm |

- **When a cycle closes,** the day is in the next, with no question, and the draft is kept. An open page says so at once, for every kept day and by name, or within five seconds of the device waking. A day that was moved ahead by hand waits for the clock. A line under the header always says when the current cycle closes.
- **If the cycle that was shown has closed when you press to file,** or closes while the button is held down by a mouse, a finger or a key, nothing is filed. The page says why, and shows the new cycle.
- **A day closes when Intraday 3 does,** and nothing more can be filed for it or taken back. Its figures stay as in Intraday 3. You can still download its filings and work on the draft.
- **Starting over and a first visit** open tomorrow, or from 6 pm the day after, in the cycle that the clock gives it. Only the clock counts here, so starting over can reopen a day that was moved ahead by hand.
- **If time overtakes an open question,** so that the date that it named has closed or is no longer the one that starting over opens, nothing is done, and the page says so.

**The page trusts the device's clock,** since it has no other. If that's slow or set back, you can file in a cycle that has really closed. An open page doesn't take any of its days back with it, even when you start another, so reload once you've corrected a clock that ran ahead. A page that's opened afresh does go back, but never to a cycle before the day's last filing (even if it was taken back), one that you chose, or the one that it was started in. Nor does it go back past taking a filing back, if a unit of rounding would then make that change what had flowed.

## The rules, and what's proved

The rules below are proved for every input, by the claims in site/src/rules. They share three limits:

- **The proofs cover the rules, and not the page around them.** It's only tested that each control passes on the right delivery, day, cycle, draft and time, and that the answer is shown and saved.
- **"Closed" goes by the device's clock.** If you set it back and reload, a closed day can open again, and its filings can be revised or taken back.
- **"Flowed" goes by the filings that this tab has for the day.** It's forgotten if the day is erased or can't be read. A tab with unsaved work on a day doesn't see what other tabs do to that day, unless they erase it.

### Filing

- **Receipts equal deliveries plus fuel, exactly.** A request is on file only if each source balances in whole dekatherms, and then its totals balance too. A delivery's fuel is its route's share of what goes in, to the nearest unit. (day.stet, request.stet, fuel.stet)
- **No request on file overloads a contract.** (day.stet)
- **A revision never goes below what has flowed,** whether it lowers a delivery or leaves it out, and whether the clock moved the day on or you did. Gas that has moved keeps its route and its contract. (day.stet, saved.stet)
- **What flows on a delivery depends only on the quantities that took effect for it,** and is rounded just as "What has flowed" says above. Filing doesn't change what has flowed, and a later cycle never lessens it. (day.stet, cycle.stet)
- **Nothing is filed in a cycle that has closed.** Nor is it filed if the cycle, the filings or the draft differ from what was shown. Keeping track of which cycle was shown when you began to press is only tested. (saved.stet)
- **In an open cycle, the rules accept every request that keeps them,** even one that's right at a limit. The list of problems has just the rules that a request breaks. The File button also won't file an empty first request, or one that's already on file, and that's only tested. (day.stet, saved.stet, problems.stet)
- **A mend ends its problem, and changes only one delivery or receipt.** For an overload, it moves the smallest delivery that would end it without overloading another contract. There's no mend if no one move would do, or if a full request has no room to bring a delivery back. A mend can leave a new problem, as when a raised delivery needs more put in. (problems.stet)
- **A new delivery never overwrites another, and is never mistaken for one that's on file.** (saved.stet)

### Taking back

- **Only the latest filing goes, and only if the day's filings and saved cycle haven't changed since the question.** Taking one back and filing the same again counts as a change. The draft and the cycle stay, and a refusal changes nothing. Keeping the Undo steps is only tested. (saved.stet, day.stet)
- **Taking back never changes what has flowed, up or down,** or the route or the contract of gas that has moved. (saved.stet, day.stet)
- **The rules refuse only if the day has closed, has changed, or would differ in the gas that has flowed.** Gas is never the reason before Intraday 1, or just after filing. The page also refuses if another tab has saved a day on which this one has unsaved work, and that's only tested. (saved.stet, day.stet)
- **Nothing else removes or alters a filing, and a closed day's filings never change.** A whole day can still be erased, or be replaced by the example if it can't be read. (saved.stet)

### Cutbacks and flows

- **On a restricted stretch, lower priorities are cut first.** No delivery loses a unit while a lower one on that stretch has gas yet to flow. Equal priorities lose the same share of what has yet to flow, but for rounding each cut to a whole unit. (cutback.stet)
- **Deliveries that don't use the stretch are untouched.** (cutback.stet)
- **A cut takes no more than it has to, and never takes gas that has flowed.** It meets the limit unless more than that has flowed. The result balances, and has no problems if the request had none. (cutback.stet)
- **The flows add up.** All the gas that reaches a station leaves it. (request.stet, network.stet)

### Days and cycles

- **A day is in its first cycle that's still open, or in a later one that was chosen or filed in.** Time changes no filing and reopens no cycle. A day is closed once all five cycles are. (deadlines.stet, day.stet)
- **Next day's date hasn't closed, and skips none that's open.** (deadlines.stet)
- **A first visit and starting over open tomorrow, or from 6 pm the day after,** so the clock has locked in no gas for that day. (deadlines.stet, saved.stet, days.stet)
- **You can start any day that isn't kept, hasn't closed and is at most seven days after today, and no other.** It begins in the clock's cycle with nothing filed, from the draft or the filing that you chose. (days.stet, deadlines.stet)
- **Moving on and starting a day do nothing if another tab has changed the shown day's cycle or filings since the question.** (saved.stet, days.stet)
- **Work on one day never changes another.** (saved.stet, days.stet)
- **A day is erased only by starting over or by the 40-day limit, and only if the question named it.** If its cycle or filings have changed since, nothing is done, but a change to its draft doesn't save it. Starting over leaves no later day. The limit drops only the earliest, to leave 40. Following what another tab has erased is only tested. (days.stet)
- **The days are in date order, with no date twice.** A new tab picks the earliest that's open, or else the latest. (days.stet)

### Asking first

**The page asks, and is told yes, before it moves to a later cycle, takes a filing back, starts a day or starts over.** This is the one proof about the page itself, and it relies on Stet's experimental model of a page. For starting a day, it proves that the page starts just what the question gave as its answer. It's only tested that Cancel gives no answer. (app.stet)

### What isn't proved

These are checked at run time, each time that a saved day is read: every filing balances, fits its contracts and covers what had flowed under those before it, and no request has an id twice.

These are only tested:

- The facts that the rules are stated in: the contracts' limits, the cycles' hours and due times, and the stretches and fuel rate of each of the 15 routes. They're compared with figures worked out by hand, as are the totals for each stretch. What has flowed is also compared with an hourly meter on every delivery, as deliveries are added, removed and put back, and as filings are taken back.
- That a question's words name the right days or filing, and that it warns once Evening has closed.
- The list, each tab's choice, each day's Undo, and what becomes of an entry or a question when the day is left or erased.
- Reading the clock: Central time from another zone and as daylight saving begins and ends, a device that sleeps, a hidden tab, and a clock that's set back.
- What one press does: that a press on File stays in the cycle that it began in, that Apply cuts nothing while it turns down a limit, and that "Review it for filing" brings the File button into sight and files nothing on a double tap.
- That the clock saves nothing, and so leaves the draft and the filings as they were.
- Which delivery bears the odd unit of a cut.
- What each problem says, why a filing wasn't taken back, which filing is said to have stood, and the CSVs.
- Saving: that a day reads back as it was written, that a change writes no other day, two tabs at once, a tab that has missed another's change, storage that's full, a day that can't be read, one that an earlier release saved, and that a filing is saved as earlier releases expect.
- The rest of the page: its figures, the map and the bars, typing, undo, the keyboard, the question before it's left, the download and the layout.

That a filing outlasts a killed browser was tried by hand, in Chromium. The tests only check which storage area it's in.

Speed was measured by hand, in Chromium. With 40 days of 100 deliveries, each filed five times, a key takes about 10 ms to show, an entry 15 to 70 ms and a change of day 50 to 90 ms. That desk fills a little over half of the browser's storage.

Not prevented: a browser has no lock on its storage, so if two tabs save the same day within a few milliseconds, one's change can be lost. If they each start a day in that time, there can be 41 until the next is started.

## The other rules

- The pipeline and its three contracts are fixed. A delivery draws on one source, and gas only flows east.
- A route's fuel rate is the sum of its stations' rates. Fuel is kept back where the gas enters, so it doesn't count against a stretch or a contract.
- Fuel is rounded for each delivery, so a small one pays none. From Salt Dome to Elk River Power, 100 deliveries of 90 Dth pay nothing, where one of 9,000 pays 50.
- Contracts and stretches have only a daily limit. So a request in Intraday 3 can put a whole day's contract through in 11 hours.
- Where "cut lower priorities first" meets "never go below what has flowed", the second wins. A low priority keeps what has flowed, and the cut moves up to the next.
- The odd unit of an equal cut is borne by the later delivery, in the order in which they were added to the request, however a table is sorted. Each share is rounded down and its fraction is carried to the next, and the delivery at which the fractions make a whole unit loses that unit too. So two equal deliveries lose 2 and 3 of a cut of 5, and four lose 0, 1, 0 and 1 of a cut of 2.
- A trial restricts one stretch at a time, and its limit is for the whole day. Applying it balances every source.
- A press on Apply enters a limit that's been typed, and applies it. If that isn't a quantity, the press only turns it down, and a later one applies the limit that's then shown.
- A priority that's changed in a trial changes the request at once, and the page says so.
- "Review it for filing" scrolls to the review's heading and its File button, and moves the focus to the heading's panel. A second tap in the same place within half a second is dropped, so a double tap files nothing.
- A quantity is at most 999,999, and a request has at most 100 deliveries.
- If storage is full, the page goes on, under a warning that stays until the work is saved, and it asks before it's closed. The list marks each day that isn't saved. Once there's room, the next change or the warning's button saves everything. But if another tab has saved that day meanwhile, that tab's work stands, and this one's filings can only be downloaded. If it has erased the day, they go too.
- The page also asks before it's closed with a quantity or a new delivery half entered. A phone's browser may not ask.
- If a saved day can't be read, or fails the checks above, the page says so and gives that day the example, with nothing filed. The other days are unharmed. The next change to that day copies the old text to a storage key such as "day/2027-03-02.unread". A day whose only fault is a next id that's too low is repaired instead.
- If another tab has changed the day since this one showed it or asked its question, this one doesn't file, move on or start a day from it. If either the day or the draft has changed unseen, it doesn't file, mend, cut, remove, discard, undo or redo. It says so, and shows what's new. An entry in a field joins the other tab's changes, and a new day copies the draft as it then is.
- Each day is kept under its own key in Stet's `:unsent` storage, which outlasts a killed browser.
- A day also saves how many of its filings have been taken back, but not what they were. Earlier releases ignore that count.
- Earlier releases rounded up at every filing. Their days open with all their filings, and what has flowed follows the rule above, so it can be a unit or two less than they showed. They can read a day that this release saves, unless a revision in it goes below their higher figure.
- The desk that an earlier release saved opens as one kept day. It's read until the first save, and never changed, even if it can't be read. So that release, after a rollback or in a tab that's still open, doesn't share later work.

## The code

site/src/rules has the rules, with no vars or views. rules/saved.stet is what's saved for one day, and rules/days.stet has the days together. shelf.stet keeps them in the browser, and desk.stet has the one that a tab shows. device.stet reads the clock, through a port that a test can set. trial.stet has the trial's state, and views/ draws them.

A saved filing is checked against today's fuel rates and contract limits. So changing a rate or lowering a limit can make a saved day unreadable, unless the release converts it.

The page uses Stet's look, data_table, undo, icons, tabs, dialogs, toasts, tooltips and shortcuts. It leaves these parts out:

- data_table's grid, since a form of a few rows reads better with its fields always showing than with a cell cursor.
- data_table and tabs for the list of days. It's a few buttons that always keep their order, with no columns to sort, and one of them asks a question rather than showing a panel.
- extra/sortable, since priorities are five levels that deliveries can share, and not an order.
- extra/zoomable, since it would open the map too small to read on a phone. The map scrolls sideways there.

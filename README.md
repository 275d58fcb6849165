# Daily gas shipping request

This web page is the form on which a shipper tells a made-up pipeline where its gas will enter and leave. The page has no server, so your work is saved in the browser and nothing is sent anywhere. It uses three terms of the trade:

- A *gas day* is the 24 hours from 9 am, US Central time. Each one has its own request.
- A *cycle* is one of the five deadlines by which a gas day's request can be filed or revised. The first two, Timely and Evening, close in time for the whole gas day. The other three, Intraday 1 to 3, change only what's left of it.
- A *Dth*, or dekatherm, is the unit of energy in which gas is counted. Every quantity is a whole number of them.

You write a draft that lists deliveries, each with a quantity, a contract and a priority, and says how much gas is put in at each source. The pipeline's stations keep some of that as fuel. The page checks that the draft balances, maps the flow through each stretch of pipe, and previews which deliveries would shrink if a stretch were restricted. When you file the draft, it becomes the request that stands for that day.

## Running it

You need Stet, and Node 22.15 or later. Stet's pages are experimental, and this one has been tried only in Chromium.

1. Run `stet run --watch` in this folder, and open http://127.0.0.1:8080. A first visit shows an example with two problems: "The Winter contract is overloaded" and "Antelope Plant is 219 short". If you've been here before, press the "?" button, "Start with the example" and "Start over".
2. Press "Move Glassworks to Annual", and then "Put in 18,219". The balance now has 62,535 put in, 1,035 kept as fuel and 61,500 taken out, and says "Every check passes."
3. Press "Trial cutback". It starts on the stretch from Cottonwood to Prairie Hub, which carries 40,800. Type 32,000 in "could carry only", and press Enter. The page says "2 deliveries would shrink, by 8,800 in all." Fertilizer Works is stopped, and Glassworks is left with 2,000. The map stripes the lost gas in red, and pressing one of its figures tries another stretch.
4. Press "Apply this cut to my request", and then "Review it for filing". The review says "53,590 put in = 52,700 taken out + 890 fuel".
5. Press "File this request". The page says "This request is on file", and lists it as No. 1, at 52,700 Dth. Its "CSV" button downloads it.

To see a revision once gas is flowing, choose a later cycle at the top of the page. The "?" button explains the page's terms.

`stet prove` proves the claims, `stet test` runs the tests, and `stet release` writes the site to site/dist.

## What's proved, and what's only tested

It's proved for every input that a filed request balances and fits its contracts, that no revision or taking back undoes gas that has flowed, and that a cut takes lower priorities first. In the rules below, **whatever is in bold is proved,** and the rest is only tested. The proofs have these limits:

- They cover the code in site/src/rules, and not the page around it. It's only tested that each control passes on the right delivery, day, cycle, draft and time, and that the answer is worded, shown, saved and downloaded correctly. The one proof about the page itself is that it asks first, and that relies on Stet's experimental model of a page. For starting a day, it's only tested that Cancel gives no answer.
- They take the contracts' limits, the cycles' hours, and the stretches and fuel rates of the 15 routes as given. Tests compare those, and each stretch's total, with figures worked out by hand. They also compare what has flowed with an hourly meter.
- "Closed" goes by the device's clock, and "flowed" by the filings that this tab has for the day. So what has flowed is forgotten if the day is erased or can't be read.

Two things were only tried by hand. One is that a filing outlasts a killed browser. The other is speed: with 40 days of 100 deliveries, each filed five times, an entry or a change of day takes up to about a tenth of a second. That much fills a little over half of the browser's storage.

## The rules

### The request

- The pipeline and its three contracts are fixed. A delivery draws on one source, and gas only flows east. A quantity is at most 999,999, and a request has at most 100 deliveries.
- **A delivery's fuel is its route's share of what goes in, to the nearest unit.** That share is the sum of its stations' rates. So from Salt Dome to Elk River Power, 9,000 Dth pays 50, but 100 deliveries of 90 pay nothing.
- Fuel is kept back where the gas enters, so it doesn't count against a stretch or a contract. **All the gas that reaches a station leaves it.**
- Contracts and stretches have only a daily limit, even if a request has just 11 hours left to run.
- **A new delivery never overwrites another, and is never mistaken for one that's on file.**
- **The list of problems has just the rules that the draft breaks. A mend, which is the button on a problem, ends it by changing one delivery or receipt,** though that can leave a new problem. **For an overload, it moves the smallest delivery that would end it without overloading another contract. There's no mend if no one move would do, or if a full request has no room to bring a delivery back.**
- Undo and Redo cover only the shown day's draft. Each day keeps its steps until the page is reloaded, or another tab changes that day other than by taking a filing back.
- The page asks before it's closed with a quantity or a new delivery half entered, or with work that isn't saved. A phone's browser may not ask.

### Cutbacks

- A trial restricts one stretch. It changes no quantity until you apply it, but a priority that you change there changes the draft at once, and the page says so.
- **Deliveries that don't use the stretch are untouched. On the stretch, none loses a unit while one of lower priority has gas yet to flow.**
- **A cut takes no more than it has to, and never takes gas that has flowed. It meets the limit unless more than that has flowed.**
- **Equal priorities lose the same share of what has yet to flow, but for rounding.** Each share is rounded down, and its fraction is carried to the next delivery in the order in which they were added, however a table is sorted. The one at which the fractions make a whole unit loses that too. So two equal deliveries lose 2 and 3 of a cut of 5, and four lose 0, 1, 0 and 1 of a cut of 2.
- **After a cut every source balances, and the draft has no problems if it had none.**
- A press on Apply enters a limit that's been typed, and applies it. If that isn't a quantity, the press only turns it down, and a later press applies the limit that's then shown.

### Filing

- **In an open cycle, a request can be filed just if it keeps these three rules, even if it's right at a limit:**
  1. **Each source exactly covers its own deliveries and their fuel, so receipts equal deliveries plus fuel.**
  2. **No contract is overloaded.**
  3. **No delivery is lowered below what has flowed. One whose gas has moved stays in the request, on its route and its contract.**
- The File button also won't file an empty first request, or one that's already on file.
- **Nothing is filed in a cycle that has closed, or in any but the one that was shown.** That's the one shown as the press began, however long a mouse, a finger or a key is held. If it has closed, the page says so and shows the new cycle.
- "Review it for filing" scrolls to the review's heading and its File button, and moves the focus to the heading's panel. A second tap in the same place within half a second is dropped, so a double tap files nothing.

### Cycles and the clock

All times and dates are US Central, with its daylight saving, wherever the device is. A gas day always counts as 24 hours.

| Cycle | Closed from | In effect from | Hours gone by then |
|-|-|-|-|
| Timely | 1 pm the day before | 9 am | 0 |
| Evening | 6 pm the day before | 9 am | 0 |
| Intraday 1 | 10 am | 2 pm | 5 |
| Intraday 2 | 2:30 pm | 6 pm | 9 |
| Intraday 3 | 7 pm | 10 pm | 13 |

- **A day is in its first cycle that's still open, or in a later one that you chose or filed in. Time changes no filing and reopens no cycle.** It saves nothing, and leaves the draft alone.
- A line under the header says when the current cycle closes. When any kept day's cycle closes, an open page names the day and says so, at once or within five seconds of the device waking.
- **A day closes once all five cycles have, and its filings then never change.** Its figures stay as in Intraday 3, and its review says which filing stood, if any. You can still download its filings and work on its draft.
- The page trusts the device's clock, so if that's slow, you can file in a cycle that has really closed. An open page takes no day back when the clock is set back, so reload after correcting one that ran ahead.
- A page that's opened afresh does go back with the clock, and can reopen a closed day. But it never goes back before a cycle that the day was started in, moved to or filed in, even if that filing was taken back. Nor does it go back past a taking back, if a unit of rounding would then make that change what had flowed.

### What has flowed

"Flowed" means by the hour at which the day's cycle takes effect, and each delivery is worked out by itself.

- **The quantity that takes effect at an hour is the last one filed in time for it, or 0 if the delivery isn't in that filing. Nothing else counts, so filing doesn't change what has flowed, and a later cycle never lessens it.**
- **Gas flows evenly from the last hour at which that quantity changed, and the figure is rounded up.** If `before` had flowed by the hour `start`, then by a later `hour`:

      flowed = before + (quantity − before) × (hour − start) ÷ (24 − start)

So 10,000 has flowed 2,084 by 2 pm, 3,750 by 6 pm and 5,417 by 10 pm, however often it's filed. If it's changed to 9,000 from 2 pm, then by 6 pm it has flowed 2,084 + 6,916 × 4 ÷ 19, which is 3,540.

### Taking a filing back

- **The latest filing of an open day can be taken back, and nothing else removes or alters one** unless its whole day goes. The question names the day and the filing, and says which will stand, at how many Dth, or that none will.
- **The day then goes on as if it had never been filed, but its draft and its cycle stay as they are.** The filing before it stands and can be taken back in turn, and the next filing takes the freed number.
- **A filing stays if, without it, gas that has moved would change its route or contract, or more or less of any delivery would count as flowed, even one that it withdrew. So gas is never the reason before Intraday 1, or just after filing,** or later in that same cycle. If a cycle closes while the question is open, the new one decides. Once a first filing's gas counts as flowed, which can be from 6 pm the day before, the day can't return to "Nothing filed".
- **The rules refuse only for that, or because the day has closed or another tab has changed it.** If the answer is already no when the button is pressed, the page says so without asking.

### Several days

- Each day has its own draft, cycle and filings. **Work on one never changes another. They're kept in date order, with no date twice.**
- The list gives what's on file for each day and when its cycle closes, in two lines a day on a phone. It says if tomorrow isn't started, and folds away all the closed days but the latest and the one shown.
- Choosing a day shows it at the same step of the form, with a fresh trial. A half-typed quantity is entered on the day that you're leaving. Each tab keeps its own choice, even when it's reloaded, and **a new tab shows the earliest open day, or else the latest.**
- **You can start any day that isn't kept, hasn't closed and is at most seven days after today, and no other. It begins in the clock's cycle with nothing filed, from a copy of the shown day's draft or of a filing that you choose.** If its Evening has closed, the question warns that nothing will count as flowed, even if you filed for it elsewhere.
- **"Next day" goes to the earliest day after the shown one that hasn't closed.** It shows that day if it's kept, and otherwise offers to start it or says that it's too far ahead.
- **A first visit and starting over open tomorrow, or from 6 pm the day after, in the clock's cycle. Starting over erases that day and all later ones,** so it can reopen a day that you had moved ahead.
- **The page keeps up to 40 days, so starting or opening a 41st drops the earliest. Nothing else erases a day, and none is erased unless the question named it.**
- "Download all days" gives each day's latest filing in one CSV, in date order, and leaves out days with nothing filed.

### Questions and other tabs

**The page asks, and is told yes, before it moves to a later cycle, takes a filing back, starts a day or starts over. If time overtakes the question, so that its date can no longer be started or isn't the one that starting over opens, nothing is done.**

Another tab may have changed a day since this one showed it or asked about it. An entry in a field, a new delivery and "Balance all" join that tab's work. **Each of the other steps does nothing if what it rests on has changed, and no other change stops it:**

| Step | What it rests on |
|-|-|
| Removing, mending, cutting, discarding, Undo, Redo and filing | The day's cycle, filings and draft |
| Moving on | The day's cycle and filings |
| Taking back | The day's cycle and filings, and that none has been taken back and filed again |
| Starting a day | The cycle and filings of the day that it copies and of any that it drops, and that the date is still free. It copies the draft as it then is. |
| Starting over | The cycle and filings of each day that it erases |

- Whenever a step is refused, the days are left as they were, and the page says why and shows what's new.
- If another tab erases the day that's shown, whatever was half entered or being asked about it comes to nothing. The page says so until you dismiss that, and shows the day that has taken its date, or else the one that a new tab would.

### Saving

- Each day is kept under its own key in Stet's `:unsent` storage, which outlasts a killed browser. It includes how many filings have been taken back, but not what they were.
- If storage is full, the page goes on under a warning that stays until the work is saved, and the list marks each day that isn't saved. Once there's room, the next change or the warning's button saves everything.
- A tab with unsaved work on a day doesn't see what other tabs do to that day. If one saves it, that tab's work stands, and this one can download its filings but can't save them or take one back. If one erases the day, they go too.
- A saved day is checked each time that it's read: every filing has to balance, fit its contracts and cover what had flowed, and no request may have an id twice. A next id that's too low is repaired.
- If a day fails that or can't be read, the page says so and gives that day alone the example, with nothing filed. Its next change copies the old text to a key such as "day/2027-03-02.unread".
- The one day that the first releases saved under the key "desk" opens as a kept day. That key is read until the first save and never changed, even if it can't be read, so those releases don't share later work.
- Earlier releases rounded up at every filing, so their days can show a unit or two less as flowed than they did. They can read a day that this release saves, unless a revision in it goes below their higher figure. They ignore the count of filings taken back.

## Known limits

- If another tab takes a filing back and this one misses the news, its next Undo is refused, and that step is lost for good.
- If the browser is killed just after starting over, the next visit can falsely say that another tab has erased the day.
- If a filed delivery is removed and then brought back as it was, the list says "Changes not filed", and the same request can be filed again.
- In high-contrast mode, the shown day's date in the list and the trial's bar and handle vanish. With a light theme, so do the names of the map's sources and outlets.
- A browser has no lock on its storage. If two tabs save the same day within a few milliseconds, one's change can be lost, and if each starts a day in that time, there can be 41 until the next is started.

## The code

| In site/src | What's there |
|-|-|
| rules/ | The rules and their claims, with no vars or views. Start with day.stet, then saved.stet and days.stet. |
| desk/ | What a tab remembers. Views read shown.stet, store.stet and clock.stet, and change the days through edits.stet and decisions.stet. |
| views/, app.stet | The page itself. trial.stet has the trial's state, and device.stet reads the clock. |
| tests/ | The tests of the whole page, by subject. Other tests are beside their code, and steps.tests has the shared helpers. |

A saved filing is checked against today's fuel rates and contract limits. So changing a rate or lowering a limit can make a saved day unreadable, unless the release converts it.

The page uses Stet's look, data_table, undo, icons, tabs, dialogs, toasts, tooltips and shortcuts. It leaves these parts out:

- It doesn't use data_table's grid, since a form of a few rows reads better with its fields always showing.
- The list of days isn't a data_table or tabs, since it has no columns to sort, and one of its buttons asks a question.
- It doesn't use extra/sortable, since priorities are five levels that deliveries can share, and not an order.
- It doesn't use extra/zoomable, which would open the map too small to read on a phone. The map scrolls sideways there.

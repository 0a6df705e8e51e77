import router
import widgets/toasts
import ./game
import ./shield { Shielded }
import ./stage { Stage }
import ./views/cover { Cover }
import ./views/ending { OwnEnding, SharedEnding }
import ./views/masthead { Masthead }
import ./views/planner { Planner }
import ./views/route { Route }
import ./views/today { Moving, Stopped }
import ./views/up_ahead { UpAhead }
import ./views/yesterday { Yesterday }

// A handler can only change the save by making a move, or by starting a road afresh.
claim never uses game.turn_page except [game.make, game.start]
claim never uses Storage.set except [game.turn_page, game.record_stars]

view Page() {
  <Shielded class="page light" on.keydown.escape={game.drop_draft()}>
    <Masthead/>
    <Stage>
      if router.query("comic") is some(code) {
        <SharedEnding code={code}/>
      } else if not game.log.has_set_out() {
        <Cover/>
      } else if game.current.is_over() {
        <OwnEnding/>
      } else {
        <Crossing/>
      }
    </Stage>
    <toasts.ToastList/>
  </Shielded>
}

view Crossing() {
  <div class="crossing">
    <section class="today" aria-label="Today">
      <Route trip={game.current}/>
      <UpAhead/>
      if game.draft is some(draft) {
        <Planner draft={draft}/>
      } else if game.current.phase is :past(episode) {
        <Moving trip={game.current} episode={episode}/>
      } else if game.current.phase is :facing(trouble) {
        // The key drops a choice that's half made, if another tab moves the trip on.
        <Stopped key={game.log} trip={game.current} trouble={trouble}/>
      }
    </section>
    <Yesterday trip={game.current} day={game.shown.day} draft={game.draft}/>
  </div>
}

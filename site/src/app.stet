import widgets/dialog { ConfirmDialog }
import widgets/toasts { ToastList }
import ./book { PatternBook }
import ./help { Help }
import ./quilt/cloth { Fabrics }
import ./quilt/quilt { Quilt }
import ./state/game
import ./state/workbench
import ./table/bench { Bench }
import ./table/finale { Finale }
import ./table/legend { Legend }
import ./table/newcomers { Newcomers }
import ./toolbar { Toolbar }

// A phone gets a narrower quilt, so that the words can still be read.
var columns = columns_that_fit()

fn columns_that_fit() -> Int {
  if Window.size().0 < 640 { 4 } else { 6 }
}

task follow_window {
  loop {
    await Window.wait_for(["resize"])
    @columns = columns_that_fit()
  }
}

view Page() {
  <div class="room" on.keydown.escape={workbench.cancel()}>
    <title>"The {game.pattern.surname} family · The Family Word Quilt"</title>
    <Fabrics/>
    <header>
      <h1>"The Family Word Quilt"</h1>
      <PatternBook/>
      <Help/>
    </header>
    <main>
      <div class="wall">
        if game.is_cut_short {
          <p class="alert warning" role="status">
            "Part of the {game.pattern.surname} quilt couldn’t be restored."
          </p>
        }
        <Quilt key={game.pattern.id()} columns={@columns}/>
        <Toolbar/>
      </div>
      <div class="table">
        if workbench.job is :sewing and game.ribbon is some(ribbon) {
          <Finale ribbon={ribbon}/>
        } else {
          <Legend/>
          <Bench/>
          <Newcomers/>
        }
      </div>
    </main>
    <ConfirmDialog/>
    <ToastList/>
  </div>
}

// Why athletes with the same best height are in the order that they are.
import ../../share/heights { metres }
import ../../src/board { Board }

pub view Tiebreaks(board: Board) {
  live tied_heights = Set.of(board.tiebreaks.map(it => it.height)).into_list()

  <section class="tiebreaks">
    <h2>"How equal heights are separated"</h2>
    <p class="muted">
      "The best height wins. If those are equal, it's the fewest misses at that height, and then the fewest misses up to and including it. Athletes who are still level share the place, though a jump-off can settle first."
    </p>
    if @tied_heights.is_empty() {
      <p class="empty">"No two athletes have the same best height."</p>
    }
    for height in @tied_heights {
      <div class="tie">
        <h3>{metres(height)}</h3>
        <ul>
          for tiebreak in board.tiebreaks if tiebreak.height == height key tiebreak.ahead_id {
            <li>{tiebreak.sentence}</li>
          }
        </ul>
      </div>
    }
  </section>
}

import ./plot { x_of }

const labeled_sizes = [10, 20, 50, 100, 200, 500, 1000, 2000]

// The axes and grid that both charts share. Other attributes go to the area inside the axes.
pub view Chart(children: view(), ...div) {
  <div class="chart">
    <div class="plot" ...>
      <div aria-hidden="true">
        for size in labeled_sizes {
          <span class="size-mark" style.left="{x_of(size)}%"><span>"{size}"</span></span>
        }
        <span class="size-mark" style.left="100%"><span>"µm"</span></span>
        for percent in [0, 25, 50, 75, 100] {
          <span class="share-mark" style.top="{100 - percent}%"><span>"{percent}%"</span></span>
        }
      </div>
      children()
    </div>
  </div>
}

// A layer of paths. It stretches with the chart, so text and dots belong outside it.
pub view Layer(children: view()) {
  <svg viewBox="0 0 100 100" preserveAspectRatio="none" aria-hidden="true">children()</svg>
}

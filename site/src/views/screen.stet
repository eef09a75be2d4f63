// Where a broadcast comes out of the static.
import ../receiver
import ../rules/broadcast { garbled }
import ../rules/station { Signal }
import ./scenes { Scene }

pub view Screen() {
  live clarity = receiver.signal?.clarity else 0

  <div class="screen">
    <div class="picture">
      if receiver.signal is some(signal) { <Picture signal={signal}/> }
      <div class="static" style.opacity="{100 - @clarity * 95 / 100}%"></div>
    </div>
    if receiver.signal is some(signal) {
      <Caption key={signal.broadcast} signal={signal}/>
    } else {
      <div class="caption"><p class="line">"Only static. Turn the knob to find a station."</p></div>
    }
  </div>
}

// A weak signal tears the picture sideways, a few rows at a time.
view Picture(signal: Signal) {
  <svg
    class="station-{signal.broadcast.name}"
    viewBox="0 0 320 200"
    preserveAspectRatio="xMidYMid slice"
    aria-hidden="true"
  >
    <filter id="tear" color-interpolation-filters="sRGB">
      <feTurbulence type="fractalNoise" baseFrequency="0.002 0.2"/>
      <feColorMatrix values="1 0 0 0 0  0 0 0 0 0.5  0 0 0 0 0  0 0 0 0 1"/>
      <feDisplacementMap
        in="SourceGraphic"
        scale={100 - signal.clarity}
        xChannelSelector="R"
        yChannelSelector="G"
      />
    </filter>
    <g class.torn={signal.clarity < 100}><Scene broadcast={signal.broadcast}/></g>
  </svg>
}

view Caption(signal: Signal) {
  var lines_read = 0
  live script = signal.broadcast.script()

  task read_on {
    loop {
      await sleep(6s)
      @lines_read += 1
    }
  }

  <div class="caption station-{signal.broadcast.name}">
    <p class="program">
      {garbled("{signal.broadcast.title}: {signal.broadcast.program}", signal.clarity)}
    </p>
    <p class="line">{garbled(@script[@lines_read % @script.size], signal.clarity)}</p>
  </div>
}

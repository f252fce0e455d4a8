// One street's bar, which is solid where the street was certainly dark, and pale where it may have
// been.
import ../../share/outage { Gaps, Measure, Outage }
import ../../share/storm { Storm }
import ../../src/findings { Finding }
import ./axis { Axis }
import ./words

// An open end is pale too, and fades out at the edge. A cut that nobody saw could have been
// between any two reports, so the whole storm is `unwatched`, and its widest gap is pale.
type Shade = solid | pale | unwatched | open_start | open_end | conflicting

data Piece { shade: Shade, from: Duration, to: Duration }

// Shows when each cut was, with a dot for each report.
pub view TimeBar(finding: Finding, storm: Storm, scale: Axis) {
  <Track
    finding={finding}
    measure={storm.measure}
    scale={scale}
    pieces={pieces_in_time(finding.outage, storm, scale)}
  >
    for i, seen in finding.sightings key i {
      <i
        class="dot {seen.power.name}"
        style.left="{scale.percent(seen.at - storm.start)}%"
        data-tip="Power {seen.power.name}: {words.when(seen.at)}"
      ></i>
    }
  </Track>
}

// Shows the street's figures, with a line at the duration that's worth complaining about.
pub view LengthBar(finding: Finding, storm: Storm, scale: Axis) {
  <Track
    finding={finding}
    measure={storm.measure}
    scale={scale}
    pieces={pieces_by_length(finding.outage, storm.measure, scale)}
  >
    <i class="limit" style.left="{scale.percent(storm.limit())}%"></i>
  </Track>
}

fn pieces_in_time(found: Outage, storm: Storm, scale: Axis) -> List<Piece> {
  start = storm.start
  match found {
    :unreported => []
    :unseen(gaps) => unseen_pieces(gaps, storm, scale)
    :conflicting(cuts) => cuts.map(dark => {
      Piece { shade: :conflicting, from: dark.first - start, to: dark.last - start }
    })
    :seen(cuts) => cuts.flat_map(dark => [
      pale_start(dark.power_before.map(at => at - start), dark.first - start, scale),
      Piece { shade: :solid, from: dark.first - start, to: dark.last - start },
      pale_end(dark.last - start, dark.power_after.map(at => at - start), scale),
    ])
  }
}

fn unseen_pieces(gaps: Gaps, storm: Storm, scale: Axis) -> List<Piece> {
  start = storm.start
  var pieces: List<Piece> = [
    Piece { shade: :unwatched, from: 0s, to: storm.span().length() else scale.high },
    Piece { shade: :pale, from: gaps.widest.from - start, to: gaps.widest.to - start },
  ]
  if gaps.first.is_open { pieces.push(pale_start(none, gaps.first.at - start, scale)) }
  if gaps.last.is_open { pieces.push(pale_end(gaps.last.at - start, none, scale)) }
  pieces
}

fn pieces_by_length(found: Outage, measure: Measure, scale: Axis) -> List<Piece> {
  if found is :unreported { return [] }
  length = found.length(measure) else return []
  doubt = pale_end(length.shortest, length.longest, scale)
  if length.shortest == 0s { return [doubt] }
  [Piece { shade: :solid, from: 0s, to: length.shortest }, doubt]
}

fn pale_start(from: Duration?, to: Duration, scale: Axis) -> Piece {
  Piece { shade: if from is none { :open_start } else { :pale }, from: from else scale.low, to }
}

fn pale_end(from: Duration, to: Duration?, scale: Axis) -> Piece {
  Piece { shade: if to is none { :open_end } else { :pale }, from, to: to else scale.high }
}

view Track(finding: Finding, measure: Measure, scale: Axis, pieces: [Piece], children: view()) {
  live summary = words.summary(finding.outage, measure)

  <div class="track" role="img" aria-label="{finding.street}: {@summary}">
    for i, tick in scale.ticks key i { <i class="rule" style.left="{scale.percent(tick.at)}%"></i> }
    for i, piece in pieces key i {
      // A piece that ends at a report from outside the storm is cut off at the chart's edge.
      left = scale.percent(piece.from).clamp(0.0, 100.0)
      right = scale.percent(piece.to).clamp(0.0, 100.0)
      <i class="piece {piece.shade.name}" style.left="{left}%" style.width="{right - left}%"></i>
    }
    if pieces.is_empty() {
      <small class="muted">{@summary}</small>
    }
    children()
  </div>
}

pub view Ruler(scale: Axis) {
  <div class="ruler" aria-hidden="true">
    for i, tick in scale.ticks key i {
      <span style.left="{scale.percent(tick.at)}%">
        <b>{tick.day}</b><span class="tick">{tick.label}</span>
      </span>
    }
  </div>
}

// With a `limit` this explains a LengthBar, and otherwise a TimeBar.
pub view Legend(limit: Duration? = none) {
  <div class="legend">
    <span><i class="solid"></i>"Certainly dark"</span>
    <span><i class="pale"></i>"Maybe dark"</span>
    <span><i class="open_end"></i>"No known limit"</span>
    if limit is some(duration) {
      <span><i class="limit"></i>"Worth complaining past {words.length(duration)}"</span>
    } else {
      <span><i class="unwatched"></i>"Only seen on, but a cut could have been missed"</span>
      <span><i class="conflicting"></i>"Reports conflict"</span>
      <span><i class="dot on"></i>"Seen on"</span>
      <span><i class="dot off"></i>"Seen off"</span>
    }
  </div>
}

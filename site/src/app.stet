import ./art/dials { Dials }
import ./art/figure
import ./art/species { Species }
import ./rules/layout { Band }
import ./rules/seams
import ./views/picture { Drawing }

live common = seams.agree(Species.all.map(kind => figure.own_widths(kind.sketch(), Dials {})))

view Page() {
  <main>
    <h1>"The Mixed-Up Creature Book"</h1>
    for kind in Species.all key kind {
      <svg viewBox="-3000 0 6000 10000" width="380" role="img" aria-label={kind.label}>
        for band in Band.all key band {
          <Drawing part={figure.fit(kind.sketch(), Dials {}, band, @common)} coat={kind.coat}/>
        }
      </svg>
    }
  </main>
}

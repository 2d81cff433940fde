import time { YearMonth }
import server/scenarios
import ./account { joined, signed_in }
import ./main { play }

pub fn volume_terms() -> VolumeTerms {
  first_month = YearMonth { year: 2026, month: 9 }
  VolumeTerms { title: "Volume I", total: 6_000, minimum: 4, lines_per_page: 100, first_month }
}

test "only a chief adds a volume, or sees one that's being planned" with scenarios {
  play(() => {
    (chief, ann) = (signed_in("chief"), joined("ann"))
    _ = chief.send(Server.volumes.add(volume_terms()))
    expect chief.send(Server.volumes.list()).map(it => it.terms.title) == ["Volume I"]
    expect ann.send(Server.volumes.list()).is_empty()
    expect ann.send(Server.volumes.add(volume_terms())) fails e and e.kind is :forbidden
  })
}

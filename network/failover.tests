const probing = Probing {
  interval: 1s,
  timeout: 200ms,
  failures_to_leave: 2,
  successes_to_return: 3,
}

// Takes a + or a - for each probe, and returns the first letter of the link that's in use after it.
fn links_after(results: Str) -> Text {
  var failover = Failover(probing), links = ""
  for sign in results.bytes {
    failover.record(sign == '+')
    failover.choose_link(is_in_drill: false)
    links.add(failover.link.name.first_bytes(1))
  }

  links
}

test links_after {
  "-+-+-+"      => "mmmmmm"
  "--+++"       => "msssm"
  "--++-++-+++" => "msssssssssm"
  "--+++--+++"  => "msssmmsssm"
}

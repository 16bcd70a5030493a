test volts {
  0.0       => "0.0 V"
  650.0     => "650.0 V"
  650.00001 => "650.1 V"
  649.91    => "650.0 V"
  838.2     => "838.2 V"
}

test "the least voltage that's over a limit looks over it, and one at the limit doesn't" {
  for tenths in 1..20_000 {
    limit = F64(tenths) / 10.0
    expect volts(limit) == "{tenths / 10}.{tenths % 10} V"
    over = limit.nextafter(F64.infinity())
    expect volts(over) == "{(tenths + 1) / 10}.{(tenths + 1) % 10} V"
  }
}

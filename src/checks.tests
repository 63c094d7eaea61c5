import ./helpers { source_of }

fn rig_of(body: Str) -> Rig {
  Rig.read(source_of("tolerance 1 mm 1 deg; vehicle v [ {body} ]"))
}

fn is_move_of_a(after: Str) -> Bool {
  before = rig_of("m a [ m tip [ position 1 0 0 m ] ]; m b []")
  is_same_vehicle(before, rig_of(after), ["v", "a"], ["v", "b", "a"])
}

test is_move_of_a {
  "m b [ m a [ position 0 0 0.9 mm; m tip [ position 1 0 0 m ] ] ]"      => true
  "m b [ m a [ position 0 0.8 0.8 mm; m tip [ position 1 0 0 m ] ] ]"    => false
  "m b [ m a [ rotation rpy 0.9 0 0 deg; m tip [ position 1 0 0 m ] ] ]" => true
  "m b [ m a [ rotation rpy 1.1 0 0 deg; m tip [ position 1 0 0 m ] ] ]" => false
  "m b [ m a [ rotation rpy 0 0 0.9 deg; m tip [ position 1 0 0 m ] ] ]" => false
  "m b [ m a [ m tip [ position 1 0 0 m ] ] ]; m a []"                   => false
  "m b [ x a [ m tip [ position 1 0 0 m ] ] ]"                           => false
  "x b [ m a [ m tip [ position 1 0 0 m ] ] ]"                           => false
  "m b [ m a []; m tip [ position 1 0 0 m ] ]"                           => false
  "m a [ m tip [ position 1 0 0 m ] ]; m b []"                           => false
}

fn changes_only_a(after: Str) -> Bool {
  changes_only(rig_of("m a [ m tip [] ]"), rig_of(after), [["v", "a"]])
}

test changes_only_a {
  "m a [ position 1 0 0 m; m tip [] ]"          => true
  "m a [ m tip [ position 1 0 0 um ] ]"         => false
  "m a [ m tip [] ]; m b []"                    => false
  "m a [ m tip [ rotation rpy 0 0 1e-6 deg ] ]" => false
  "x a [ m tip [] ]"                            => false
  "m a [ m top [] ]"                            => false
}

test has_same_comments {
  "a # x\n# y\n", "  # y\nb # x\n" => true
  "# x\n# x\n", "# x\n"            => false
  "# x\n", "# y\n"                 => false
}

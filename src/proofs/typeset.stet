part of typeset

// What a layout's runs keep of the running order's.
proof fn fits_its_role(roll: Roll, section: Size, layout: Layout, at: Size) {
  require is_usable(roll, section, layout) and at < layout.roles.size

  spec production = roll.order.production
  spec role = roll.order.roles[section][at]
  spec runs = layout.roles[at]
  spec seated = roll.order.seated(role, roll.is_seated)
  spec size = production.type_size(section)
  claim role < production.roles.size and production.roles[role].section == section
  claim every run in runs { run.is_own_line or run.size == size }
  claim growth(runs, size) == growth(seated, size)

  prove has_same_runs(runs, seated)
  prove every run in seated { run.is_own_line or run.size == size }
  same_growth(runs, seated, size)
}

proof fn same_growth(runs: [Run], seated: [Run], size: Int) {
  require has_same_runs(runs, seated)
    and every run in seated { run.is_own_line or run.size == size }
  claim growth(runs, size) == growth(seated, size)

  if runs.size > 0 {
    same_growth(runs[..runs.size - 1], seated[..runs.size - 1], size)
  }
}

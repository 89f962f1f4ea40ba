// Pieces for the screens and tables that show policies.
import extra/data_table { FilterOption }
import ../../share/cover { Status }
import ../../share/rates { Construction }

pub view StatusBadge(status: Status) { <span class="badge {tone(status)}">{status.label}</span> }

table tone(status: Status) -> Literal {
  :overdue              => "danger"
  :due                  => "warning"
  :in_force             => "success"
  :renewed or :upcoming => "primary"
  :lapsed or :canceled  => "muted"
}

pub fn construction_options() -> List<FilterOption> {
  Construction.all.map(kind => FilterOption { value: kind.name, label: kind.label })
}

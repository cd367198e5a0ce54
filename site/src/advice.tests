import ./rules/dog { Training }
import ./rules/helpers { pup }

// With this nerve, she meets a ewe with 42.
fn warning_for(field: Field, ewes: [Ewe], month: Month = :april) -> Text {
  outlook = Outlook { dog: pup(training: Training { nerve: 30 }), flock: Flock(), month }
  outlook.warning(field, ewes) else "none"
}

expect warning_for(:paddock, [:mabel, :thistle]) == "none"
expect warning_for(:paddock, []) == "none"
expect warning_for(:trial, Ewe.all, month: :october) == "none"
expect warning_for(:paddock, [:mabel, :agnes]).starts_with("Agnes is likely to see her off")
expect warning_for(:fell, [:mabel, :thistle]).starts_with("Thistle may turn on her out of earshot")
expect warning_for(:paddock, [:clover]).starts_with("None of these")
expect warning_for(:orchard, [:mabel], month: :july).starts_with("The trial is near")

expect warning_for(:orchard, [:mabel, :thistle])
  .starts_with("Thistle may turn on her out of earshot")

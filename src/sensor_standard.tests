// Parts of a made-up standard, for the tests that run the command. Each sentence is written once.
// A clause has a title, but no number.
pub const key_rule = "The sensor shall replace its session key once every hour."
pub const log_rule = "The gateway should record each failed attempt to join in an audit log."
pub const level_rule = "The transmit level shall not exceed 14 dBm at the antenna connector."
pub const secret_rule = "Keys shall be secret."
pub const backup_rule = "The gateway shall keep a copy of its settings in protected memory."
pub const meter_rule = "Connect a calibrated meter and note the peak value of ten bursts."

pub const key_clause = "Keys\n{key_rule}\n"
pub const log_clause = "Logs\n{log_rule}\n"
pub const level_clause = "Power\n{level_rule}\n"
pub const radio_clause = "Radio\nThe radio is switched off between two readings.\n"
pub const pairing_clause = "Pairing\nA code printed on the case is used to pair older equipment.\n"
pub const frame_clause = "Frames\nEvery frame begins with a header of four octets.\n"
pub const battery_clause = "Power\nBattery voltage is reported daily, in millivolts.\n"

pub const three_clauses = "1 {key_clause}\n2 {log_clause}\n3 {level_clause}"

const test_annex = "Annex A Tests\n\nA.1 Method\n{meter_rule}\n"
pub const with_one_annex = "{three_clauses}\n{test_annex}"

// Revises `with_one_annex`: clauses 1 and 2 trade places, and 3 becomes an annex with this title.
pub fn with_second_annex(title: Str) -> Text {
  "1 {log_clause}\n2 {key_clause}\n{test_annex}\nAnnex B {title}\n{level_rule}\n"
}

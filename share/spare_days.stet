// How check-ins turn into spare days.

pub const check_ins_per_spare_day = 7

// What someone has done in one circle. No balance is saved, so none can drift from these counts.
pub data Savings { check_ins: Int, given: Int }

pub fn Savings.spare_days(self) -> Int {
  // Each spare day, whether it's been given or not, has seven check-ins behind it, and no seven go
  // unrewarded.
  claim if @check_ins >= 0 { 0 <= @check_ins - 7 * (result + @given) < 7 }

  @check_ins / check_ins_per_spare_day - @given
}

// The check-ins that count toward the next spare day.
pub fn Savings.progress(self) -> Int { @check_ins % check_ins_per_spare_day }

pub fn Savings.check_ins_to_go(self) -> Int { check_ins_per_spare_day - @progress() }

expect Savings { check_ins: 6, given: 0 }.spare_days() == 0
expect Savings { check_ins: 7, given: 0 }.spare_days() == 1
expect Savings { check_ins: 23, given: 1 }.spare_days() == 2
expect Savings { check_ins: 23, given: 1 }.progress() == 2

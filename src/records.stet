// At most one run for each shift.
import ./run { Run }
import ./shifts { Shift }

pub type Records { runs: [Run?; 4] }
  claim every i in 0..4 {
    if @runs[i] is some(record) { Int(record.shift) == i }
  }

pub fn Records.new() -> Records { Records { runs: [none, none, none, none] } }

pub fn Records.get(self, shift: Shift) -> read Run? {
  claim if result is some(record) { record.shift == shift }

  @runs[Int(shift)]
}

pub fn Records.put(edit self, take record: Run) {
  claim every shift: Shift {
    @get(shift)
      == if shift == (old record).shift { some(old record) } else { (old self).get(shift) }
  }

  index = Int(record.shift)
  @runs[index] = record
}

pub fn Records.remove(edit self, shift: Shift) { @runs[Int(shift)] = none }

pub fn Records.is_empty(self) -> Bool { Shift.all.all(shift => @get(shift) is none) }

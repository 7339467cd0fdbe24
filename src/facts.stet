// Lets a function make a claim partway through, about values that its callers never see. This
// module is only for proofs.

pub inline fn holds(fact: ProofOnly<Bool>) {
  proved require fact
}

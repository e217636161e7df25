import queueaudit { Record }
import /core/covers
import ./helpers { commit, deliver }

// The position of the commit that's found for c1's delivery of offset 5 in q0, at time 10.
fn covering_commit(commits: List<Record>) -> Int? {
  covers.find(commits + [deliver("a", 10, offset: 5)])[commits.size]?.position
}

test covering_commit {
  [commit(6, 10, 11)]                                        => 0
  [commit(6, 9, 11)]                                         => none
  [commit(5, 10, 11)]                                        => none
  [commit(6, 10, 11, :refused)]                              => none
  [commit(6, 10, 11, consumer: "c2")]                        => none
  [commit(6, 10, 11, partition: "q1")]                       => none
  [commit(6, 10, 30), commit(9, 20, 29)]                     => 1
  [commit(6, 10, 11, :unknown), commit(6, 20, 21)]           => 1
  [commit(6, 10, 30, :unknown), commit(6, 20, 21, :unknown)] => 1
  [commit(6, 20, 21), commit(9, 10, 21)]                     => 0
  [commit(6, 10, 21), commit(9, 20, 21)]                     => 0
}

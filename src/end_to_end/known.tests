// Whole reports that the other tests compare with. Each is a file in reports/.
import ../crystal { Lattice }
import ../printout

pub const twin_fcc: Str = embed "reports/twin_fcc.out"
pub const twin_sc: Str = embed "reports/twin_sc.out"
pub const almost_twin_sc_1_plane: Str = embed "reports/almost_twin_sc_1_plane.out"
pub const sigma1_sc_1_plane: Str = embed "reports/sigma1_sc_1_plane.out"
pub const sigma5_bcc: Str = embed "reports/sigma5_bcc.out"
pub const sigma7_bcc_9_planes: Str = embed "reports/sigma7_bcc_9_planes.out"
pub const sigma9_fcc_12_planes: Str = embed "reports/sigma9_fcc_12_planes.out"
pub const sigma27a_sc: Str = embed "reports/sigma27a_sc.out"
pub const sigma95c_sc_10_planes: Str = embed "reports/sigma95c_sc_10_planes.out"
pub const sigma675_fcc: Str = embed "reports/sigma675_fcc.out"

// A file that began as the program's own output is no evidence until the model agrees. The numbers
// in `almost_twin_sc_1_plane` are too large for the model.
test "the known reports obey every rule" {
  (report, lattice, rotation, plane_count) = each(
    (twin_fcc, Lattice.fcc, [3, 1, 1, 1], 6),
    (twin_sc, Lattice.sc, [3, 1, 1, 1], 6),
    (sigma1_sc_1_plane, Lattice.sc, [1, 0, 0, 0], 1),
    (sigma5_bcc, Lattice.bcc, [-6, 0, 2, 0], 6),
    (sigma7_bcc_9_planes, Lattice.bcc, [5, 1, 1, 1], 9),
    (sigma9_fcc_12_planes, Lattice.fcc, [4, 1, 1, 0], 12),
    (sigma27a_sc, Lattice.sc, [5, 1, 1, 0], 6),
    (sigma95c_sc_10_planes, Lattice.sc, [9, 3, 2, 1], 10),
    (sigma675_fcc, Lattice.fcc, [32, 13, 11, 6], 6),
  )
  printout.expect_report_of(lattice, rotation, report, plane_count)
}

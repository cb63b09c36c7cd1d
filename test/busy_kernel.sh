#!/bin/sh
# The benchmark has to give the answers that the allocator gave before it was tuned.
set -e

stet build bench/busy_kernel.stet -o tmp/busy_kernel
tmp/busy_kernel > tmp/busy_kernel.txt

diff - tmp/busy_kernel.txt <<'END'
256 pages: 12602 live, 2396 slabs released, 909771 reclaims, 230341 refusals, checksum 1c3a61980731d69f
256 pages: 12205 live, 2271 slabs released, 902463 reclaims, 228910 refusals, checksum 25d71b3023a5210e
256 pages: 12166 live, 2166 slabs released, 909778 reclaims, 230579 refusals, checksum 30d2bb1a12b6a4f1
256 pages: 12750 live, 2015 slabs released, 904707 reclaims, 229805 refusals, checksum 562199220363fd0c
256 pages: 12322 live, 2055 slabs released, 909723 reclaims, 230190 refusals, checksum b2a75e9aace5ca96
4096 pages: 99898 live, 200 slabs released, 988396 reclaims, 228565 refusals, checksum 33afb64287fba688
4096 pages: 98518 live, 186 slabs released, 1022808 reclaims, 238645 refusals, checksum e5d20a4263934b0b
4096 pages: 97560 live, 192 slabs released, 977149 reclaims, 225394 refusals, checksum 4fbd9edb90020454
4096 pages: 99823 live, 203 slabs released, 1007593 reclaims, 234102 refusals, checksum 5f024fd695ff039b
4096 pages: 98244 live, 197 slabs released, 1027129 reclaims, 239785 refusals, checksum 9a7ca35dce406dea
65536 pages: 952212 live, 1787 slabs released, 38830 reclaims, 0 refusals, checksum 9c3697b17d4b54fe
65536 pages: 945984 live, 1772 slabs released, 40115 reclaims, 0 refusals, checksum 5e413c1f93acb818
65536 pages: 952280 live, 1791 slabs released, 39154 reclaims, 0 refusals, checksum 6cf2c543a8754444
65536 pages: 951562 live, 1805 slabs released, 39834 reclaims, 0 refusals, checksum 7638eeb899df59e7
65536 pages: 953164 live, 1783 slabs released, 39316 reclaims, 0 refusals, checksum 1f6908f4d2e8d508
END

@./demo/plant
=Plant_chronic_fault#1806cc21 d1b92ac9 16777216 06ba801b7401186101cb10801b7480186180cb1080cb1080000180000101585b0110dd80302d80000001
=Plant_next_alarm#f8c32968 e2f6e7c0 16777216 9d4d80585b5310dd80abc380585b631b74803e807aa35279856b80b11e78a35280
=Plant_start_upset#c0edd2f9 5cc42990 512 3e808043af7943af80000080
=Plant_upset_fault#cce88de5 107cef77 1048576 97d78000007c94327f000001
@./plantfaults
=Counter_estimate#9c405a7e 00000000 65536 000080
=Estimate_at_least#35946ce1 05e73ae0 65536 871c80
=Summary_estimate#b867d88c 8b99311e 8192 f13e80af2080b17680403901a3b880af2080b17680c93b016e578000018081eb7400010110dd80baeb80000001
=Summary_leaders#5fafcd02 640024ee 1024 016080e49f80585b716e12801b748b42af8b000080
=Summary_promote#ef9be210 ee89172b 16777216 b66c8000017dde6580e6518040390169e980e65180403901899380cad980594e7ffc6e7a00018010dd7a1b157ac93b7000017a10dd8040396c1b7480c82a800001806b856c46ba6cabcc6c00015500016c000080
=Summary_record_all#066752d0 efa9dfac 16384 81eb8010dd8c00018010308c10dd8c00018c1b74981fce989e0e989e0e01bb349800018c1b7498af2098af2098b17698c93b01f28898585b8c5f7b98937b980002986b1198cb1098585b8b373998b17698403901af2098fc6e98c93b01b84798585b91000198585b01bb3498000080
=Summary_search_and_count#2f978f74 9048b969 2097152 585b80af2082b17682403901a3b882af2080b17680c93b016e578000017a81eb8000018010dd80585b7a585b80000080
=Summary_take_over#8d018f3d 05246bb8 4194304 6c5280cb1081af2080b17680403901a3b880af207eb1767ec93b018ab77eaf207ee6517e403901415f7eb1767e40390110dd7e779b7500017e81eb7eaf2080b17680403901000180af2081b17681403901a3b881af207eb1767ec93b01643c7eaf2080e65180c93b01170c80
=Summary_tracked#224a5e53 4aaa3d6c 1024 abc38059c901000080
=Summary_untracked_at_most#115df477 d46542e1 1024 321180
=starting_groups#6237a6b0 a4400a48 8 3f7e801b7498004998000080

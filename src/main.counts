@
=routine_copy_items_of_row#c39155d9 320fb825 16 0001801b748fbb348f000080
@./src/bits_file
=consequence_mask#1209bd2e 9d45c7cb 256 0001801b74813e807fabc30100010100000100017f1b748800028800017fbb348800010110dd7fd0e37fe0407f04ba01000080
=is_mask#6a77a4a3 fb9d98ad 256 cb10801b748000018000010110dd80cb1080cdcb80000101000080000001
=parse#ddc06f3b ade34d74 8 cb10800001800002803e80011b7401cb10012e1601253e0100020100010100018010dd80000101000180585b801b748aabc38abb348200018aabc38a00018212e38a00018a1b749210dd92000192000292000101bb349200018a10dd8a10dd01585b014ee301e2150100018abb348a0000010001801b748aabc38a00018a00010110dd8abb348a00010100018010dd80abc3800000802a3201000001
=parse_bit#f8a3e105 d674eea4 256 abc3803e8080000180000101000080000001
=parse_entry#72e659bc 9242cc43 256 cb1080abc3803e8080ee12800000018e5280abc37f00017f000001000080000001000001
@./src/blame
=best_root#0012be64 c8637aad 32768 2bbc80a3b8864f8286346d8400018400028610dd813e807c000180000186000080
=choose#f3e5c76b 2df1a7ae 32768 10dd80f2a07ff2a06e346d6e00010100026e00006e000101abc380000080000001
=outranks#9803ea68 5c00bc02 8192 1b748010dd801b748010dd7f7d977f00017f000180000180000080
@./src/chatter
=Chatter_flurry#65718121 514fe8a9 16384 31d08056bc78000080
=Chatter_rise_again#2b191460 c0b067f5 8192 a1b980322479cdcb79d078809ad480000080000001000001
=Flurry_add#07511f83 f6b1d12c 8192 0001801b748193a27ef0807600017e10dd7e54c87e585b7b5f0c8000007f9d4d7dabc3780001780000012a327d
@./src/crew
=Desk_hand_in#9b563e02 1a8958ec 512 2326800011802a3280000001000001
=Desk_next_job#d6f60772 650cbb6b 1024 0002801b748093a27ef0807a00017d10dd7e10dd7e24d77e10dd7e00007e0000010000013e807e00026a10dd6a00000100006a1b747ef0807e00010110dd7e249c7e00007e000001000001
=Worker_work#304df6e0 84f6aa90 512 000180abc38210dd82d87e80585b80585b0110dd8010dd8000008010dd6c10dd012a320110dd6c00006c000001000001
@./src/digest
=Digest_clear#ebe49fb9 00000000 2048 000080
=Digester_add#793fdf0d 5bb8e0a8 4096 0001801b748d10dd8dcb108dc64182909d8d1b748d30048d00016d00028d436687ffa1870000011b748d70f68dabc38d00018d00010176118dc5ef8d000080
=Digester_add_line#2813a93d 464d3f41 524288 9dac800001801b748a61a28a38b98ae0408a10dd80abc36acb106acb106acb106a00016a00010110dd6aabc36a00016aabc380c2878050ba80cb1080cb108010dd8046ba800049801b748866c988000188bb34880001801b7488e6608838b988e040885f7b800001011b74883ddd883f7e881b7486f90e86d5528010dd8000018043af6c10dd8000018000010100000100010100010100010100010100018000017a1b748461a28438b984e0408410dd7aabc37acb107acb107acb107a00017a00010110dd7aabc37a00017a64247ac2877a50ba7acb107acb107a10dd7a46ba7a00497a1b748266c98200017abb348200017a1b7482e6608238b982e040825f7b7a0001011b74823ddd823f7e821b7480f90e80d5527a10dd7a00017a43af6c10dd7a00017a00010100000100010100010100010100010100017a10dd80000180abc30100010100018000010110dd8010dd80909d801b74805c3f80000180abc37200017100016b00017200016010dd80000180585b6b6c0e80a3b88000017900018010dd7a00016bcb107acdcb7afc727aabc380bb348000010110dd80cd498000017a1b748410dd8438b97de04084a0e67af080017c957adb6a7a000080000001000001000001000001
=Digester_finish#3c29a245 f881f545 512 0001801b748be6608b25e78b000001000080
=Digester_skim#83fa7487 86a0ccc1 65536 c93b8093a28abb348a1b749461a29438b994e0409410dd8a7e278a1b749410dd9438b994e04094a2f88a0001851b749010dd8f38b986e0408fa0e685f080017c9585aaff851b749010dd8f38b98fe0408fa2f88510dd8500018500018553b28a000289bb34841b748e10dd8e38b984e0408ec3ef84000101d36384cb1084ab6784cb1083cb108310dd8346ba830049831b748b66c98b00018abb348b0001831b748be6608b38b98be0408b5f7b830001011b748b3ddd8b3f7e8b1b7489f90e89d5528310dd8300018343af7f10dd84881e84000101000284cb1084cdcb84000001000001000001000189000285bb347e1b748810dd8838b97ee04088c3ef7e000101d3637ecb107eab677ecb107ecb107e10dd7e46ba7e00497e1b748666c986000181bb348600017e1b7486e6608638b986e040865f7b7e0001011b74863ddd863f7e861b7485f90e84d5527e10dd7e00017e43af6910dd7e881e7e00010100027e00000100000110dd8500017ecb1085cdcb85cb1085ab4b8511c08a0000010000013f5280
=Digester_take_rounds#9d8a9e84 d959146b 8192 10dd80630e801b748000017f10307cacdc80
@./src/fleet
=Fleet_add#fd0ec078 4396f20a 2048 345080d46d6f0001807e34911b7491fd0e9100027a000101abc37abb347a00010110dd7a00017a00010100017a10dd7acb107a1b747a174f7a000101abc37a000101abc37a00017a988c7a00010110dd7a00017a099101000001440891594e0110dd9100018f00018f54c8910cec8fbb340181eb8f4e1d01585b8f00000110dd8f00018800018f78158f81eb8fbb3401f16688a3b88f585b8900018f779b911b7491c6418900019110dd910001910000010000019d4d80000001000080
=Fleet_change_statuses#1cc7e777 53ad1a24 1048576 988c801b7483a3b883f0ea82b861816b3a81a3b883667b81585b73bc9381cb1d81ba3a81000080
=Fleet_finish#1e8c7d05 688f2c79 8 585b801b748bbb348b10dd80000101cb1080585b8000017a1b747c00027a00010100027acdcb017d977a00027a000101bb347a00017a10dd800001801b748bbb348b10dd80000101cb1080585b8000017a1b747c00027a00010100027acdcb017d977a00027a000101bb347a00017a10dd800001801b748b2e208b1b748bc6417dbb348b1a9d80000001000001
=check_name#f8d59166 76769ab2 256 abc38010dd80ee1280000001000080000001
@./src/legend
=Legend_name#1130252a cbb3154d 65536 cacd80
=Legend_new#aa8bf329 86dca120 8 0001801b748cc6418c0001801b748a31d08a00000148698acdbd89bb348a585b801b748a10dd8aa3b88700000192cb8a95f50131d08a000001bb348a000080
=direct_causes#fb0ae8b2 86b82957 512 0001801b748c31d08ccdbd7dbb348c000080
=find_causes#25f6b7b5 bf43b991 8 0001801b748cc6418c1b748c1b749831d098779b89bb3498bb348c000080
@./src/listing
=Listing_add#8df57ac9 400155be 32768 00028030fd80000001
=Listing_add_time#f9f7ab43 bc576e12 32768 1b7480cb1080dbd3805415011b7401064401dbd301a3b88082516ebb346e00010100016e1b7480cb1080d029808cd101090301bb34010001017dd080
=Listing_clear#08464bb1 00000000 2048 000080
=add_ending#ade4147a c32ffc3b 8192 31ab80
=add_step#ad079c9a c3306fa4 32768 000780585b7a585b6743af0143af7f585b7a585b69000080000001
@./src/main
=Desk__Desk_next_job#c8862a4f 4f99c18e 1024 2a3280
=Desk__next_job#831ca517 4f99c18e 1024 2a3280
=Desk__next_job#ae4d33e0 4f99c18e 1024 2a3280
=Inquiry_add#90f030bb 2148c137 2048 abc380abc380000080000001fd09012a3201000001
=Inquiry_read_stream#d233fc2c e56ed182 4 64d680f08001abc38000018000010110dd80cb1080000180000280bb34010001801be591f08080abc39100019100010110dd911b7491abc39180c691585b9104ab01000191fd09802a328004ab0104ab0104ab01
=print_listing#68b427d9 7060e4bb 2048 10dd8000007aabc3802a3280000001
@./src/pieces
=Cutter_is_done#72e7aa1d 8af4d7c1 1024 fcdf80
=Cutter_next#7b3ff38f c95d49d8 512 3e80800000018c8980
=Piece_digest#b68a6b55 357bbe02 512 73d7801b7485594c841b748443af0100018400010110dd84000284713780000180f0800171e680755184cb106c00016c00016c0002840001010001849d778444e7010001840000012a3280
=Piece_whole_lines_size#4dac3a2a 6fe70f2e 2048 76518064247c18867c46ba7f000001abc37f00017ff9e57f
@./src/report
=cause_rows#d927db48 195e4dce 256 0001801b7483eddc820001801b748c00018c1b748feddc8e00018c1b748feddc8e00018c1b748feddc8e00018c1b748feddc8ebb348c0001801b748c1b748c7d978c00028c000187bb348c1b74800001801b74872b1f87000101bb3487000180000180585b801b74872fe987000080
=chattering_bits#9ac057b6 db3e8c50 8 0001801b748b00018b1b7497abc39710dd8f97188dbb3497bb348b2a3280
=downtime_by_cause#63b46231 6fa97432 8 82518010dd8000007a585b801b748b585b8b1b749210df92bb348be21580
=percent#26a96e85 4e3d4986 2048 cb1080cb1080cb1080cb1080585b80585b0110dd80493580000001
=time_by_turbine#8857baaf 12a3297d 8 0001801b748b00018b1b7497eddc9700018b1b7490c6418fc6418b2a3280
@./src/rounds
=Rota_take_rounds#96c487f7 42b7289b 8192 f0808010dd8ba3b88bdbc98b1b748b10dd8ba3b88b5b688b00016a84a18bcb108b00018b00010110dd8bc93b8b00010110dd8bf0f48b9e138a9e138a0001879e658a10dd8ad0e38a000101146a8b0001010001771b7480000177cb1080cb1080cb1080baff801b7401a0d001dbd30100498000028071e6883f7e881b748a0001881b7494e8fb94cb1090463f931b749e38929ddfd6930001790001931b749e46ba9d38b99de0409dbb34930001881b749492cb9438b98ee04094bb34880001881b7492cb109238b992e0409210dd8839e288a1fe8800010100018800017a0002880001881b748a000188a3b88e6e388e000181bd868e1b749666c996000196bb349600018e1b7496e6609638b996e040965f7b8e0001011b74963ddd963f7e961b7494f90e94d5528e00018e10dd8e00018e4de08100017f0f9f8ecdcb8e00000100017dbb348800018810dd8800017dbb348899af803d0c801b74820001801b748beee68b93a286191a860000011b748adf958a00018abb348bbb3480000080000001000079
@./src/seconds
=Second_where#145ab54e ab021bcf 131072 cb1080cdcb80000080
=parse#89d57423 38291bdd 32768 abc3803e806a00016a00010100006aabc3801b7480cb1080dbd3805415011b7401064401dbd3013e8080000180000101000080000001
@./src/stamps
=Pattern_of#d23b3009 04c01953 32768 cb10801b7480abc3801b748010dd8046ba800001801b74833f7e8210dd800001671b746bcb106bcdcb6a00016700026bbb346a00018054c86a00010137766a1b746fbb346e00016a00016a10dd800001801b748a3f7e8a0001801b748a61a28a38b98ae0408a10dd801bb88000018000010110dd8038a08000018000010110dd80000001000080000001000001000001000001000001
@./src/tracks
=Track_other_word#70034063 3f33c1d1 8192 ece1809e137d9e137d00017f9e657d10dd7dd0e37d000101a3b88000017f1b748910dd8938b989e04089e99a7f00007d00017f1b748910dd8938b980e04089c3b97f00006e77817fcb107fab677fcb107fcb107f10dd7f46ba7d00497d1b748566c985000180bb348500017d1b7485e6608538b985e040855f7b7d0001011b74853ddd853f7e851b7483f90e83d5527d10dd7d00017d43af7d00007f000001000001
=Track_remember#a05845c7 39e79d17 524288 cb1080000080abc37a00017a0001012f7f7a
@./src/turbine
=Turbine_change_word#0d72e9c5 6e17a568 524288 878880a3b882a23b80000280779b7aa3b87d667b7c585b62bc937ccb1d7c00017a035a8010dd80b2a97400008010dd79000179000174abc37900027400017400016100017410dd7910dd7910dd793e807900010110dd7981eb79000179000179000079000001
=Turbine_lose_track#23158c6e e3de2df2 262144 10dd8081eb63000080
=is_correction#4720440a ef584006 32768 10dd8010dd015bd601000080
@./src/words
=parse#425f4709 b0ceaa5b 32768 cb108010dd8010dd7910dd0110dd790001010001791b748103e2810001017dc181c93b811b748127897882188100018100010110dd810af281000101000179000079cb108010dd8010dd0110dd0110dd010001010001011b740103e2010001017dc101c93b011b740127890182180100010100010110dd010af2010001010001010000012a3280
@std/cli
=In_add_steps#15fedfc6 5f6184b0 8 0001801b74881b7488585b885c2501000288000488000186abc3850002851b7483f08083000101000183000185000001abc301000201000101000101000188000001000001bb3488000080
=Row_entry#54037e07 b00bc958 64 3e80802a327b585b7f1b7482bb34803e807f00017f00017b00027f585b7f00007f
@std/cli_syntax
=scope_of#5d7ef603 deac5313 16 000180cb108010dd80cb10011b740110dd010001010002800001801b748510dd850002840001841b7486bb348510dd84000180000184bb34851b7480bb3401000080
@std/hint
=cold_path#9b73da66 00000000 8192 000080
=no_inline#bdc64ade 00000000 2048 000080
@std/io
=File_read_at#368c963d 85be25af 2048 abc38000008004ab01
=Printer_flush#1e789cd6 587dfd9a 2048 abc38010dd0100010110dd8010dd8030fd01000080
=Reader_fill_slow#3e10b114 c6f3799b 2048 00028042c90154c880bb348010dd801b74770001010001801b7482abc38010dd80bb3480000001000080
=Reader_open_redirected_input#2c96b242 de9496c7 2048 10dd8010dd8000008084d90100010100010100010110dd01585b01000101000001
=Reader_read_chunk#5af0557d c4786cd3 2048 abc38030fd01000280cb1080000001ae92801b7480abc380f62f80a8ff80fcdf8082510110dd01bb340110dd0100010100010130fd0130fd01
=next#6daa90de 8043b997 2048 10dd8010dd017b81011030011b74010001019a5501cb1001cec40100010100010100010100010100010100000100010110dd018611010001013e800100010100010110dd0110dd013e800100010110dd01000101000101000101000101cb1001cb1001cec40100010100010100010100010100010100000100010110dd0100010100010110dd010000010000019fbd8000008000006f000001000001000001000001000001
=with_stdout#da557d9d 56735fc4 2048 93a280abc36c00016c000101c6418010dd8000018000010110dd8000018000010110dd80abc380000080000001000001
@std/json/json_wire
=instant_in#4682f39f 0273a08c 32768 1b7480a3b880a3b88010dd8010dd0110dd01a3b880a3b880cb108054c880cb1080cb108093a280cb1080baa88000010110dd80cb108054c880cb1080cb108093a280cb1080baa88000010110dd80cb108054c880cb1080cb108093a280cb1080baa88000010110dd80cb108054c880cb1080cb108093a280cb1080baa88000010110dd80cb108054c880cb1080cb108093a280cb1080baa88000010110dd80cb1080cb1080cb108010dd80e8fb791b6875a7806d00017527897910dd8010dd7f10dd7f10dd7f00017d00017fcdcb80000180000280abc380abc3800635801b74801b748000000110dd8010dd0110dd0110dd0110dd0110dd0110dd0110dd0110dd0110dd010000011b74803f7e7b71fc7f17ef80000001000001000001000001000001000001000001000001000001
=parse_fraction#15b9bd52 e5b0873c 32768 a3b8800000801b746bcb106bcb106a1b746ab3bf6abb346a10dd67000001dd7167
=parse_utc_offset#5cefa84b 25f18692 32768 10dd8010dd8010dd010000801b746710dd6710dd01cb106754c867cb1067cb106793a267cb1067baa86700010110dd6710dd6710dd67cb100154c801cb1001cb100193a201cb1001baa80100010110dd0100010100000110dd6710dd67cb106754c867cb1067cb106793a267cb1067baa86700010110dd670001670001671b74671b746700000110dd67a13901393067000001000001000001000001
@std/prelude
=Bytes_common_prefix#09770d49 c06d8ea0 256 10308070f68110dd7c585b013fe07c881b6fbb347ccb10804d827a1b748410dd83bb3483000180000080
=Bytes_find#318fd9d7 304e1fde 1048576 1b74801b747810dd60000101ee00607fbb780001781b748010dd8038b97ce04080cad978000163a8bc7871fc64ae9278000178bb34831b748b10dd8b38b980e0408b5f7b83310580f57882000166bc7f82702701000101000101000080
=Bytes_find_by_lanes#c5cb509b 203b18ad 8 10dd80000001c78a8000000110dd80909d80abc30110dd01cb10011b740110dd013116016a690100010110dd016a6901000101000201000001000001bfb480bb3401cb1080585b01ef2a805da0801b748692fc8638b901e04086f080801b748692fc8638b901e0408662bd801b748692fc8638b901e04086f080801b748692fc8638b901e04086b71580cb10010001011b740192fc0138b901e04001f080011b740192fc0138b901e0400162bd01000101000180a83b80a3b880fa750134500110dd013116016a690100010110dd016a6901000101000201cb1001cb100100010100020110dd010001019a620100018010dd8000010110dd80000180abc301000101000101000080
=Bytes_find_in#3f42f744 dd8dc734 128 1b74801b748010dd7d00017aee007b7fbb7f0001801b7488b75d88000188000101cfde8838b901e04088cad980000180a8bc0171fc01ae9201000180bb34011b7401b75d01000101000101cfde0138b901e040015f7b01310501f57801000101bc7f01702701000101000101000080
=Bytes_find_last#6553af4b 5760d688 4096 1b74801b740110dd01000101ee000154c0010001011b740110dd0138b901e04001cad901000101190f01f0800171fc01cb100100010100010110dd0110dd01000001000001000001f08080bb34821b748a10dd8a38b980e0408a5f7b8256e68000008000000110dd800000011b7480725d01c42180000180
=Bytes_int_by_words#b349f68d 1361bb06 65536 303e80cb108086c88000018061ab7810dd801b7478503f7800010161ab7810dd7800017800010110dd7881c278000101000101503f7800010161ab7810dd7800017800010110dd780b607800010100018010dd80000178000080cb1072cb1072000271e6817100010161ab7110dd71000171000001cb106733ef011b74011b740100010159400110dd01c93b01000171cb1078909d78c93b7200017810dd7800017200017810dd78e76b72000072000078000001000067
=Bytes_load_le64_padded#6c0e6c8e c975b6bb 256 cb1080000001cb1080c26e011b7480ff0080000001
=Bytes_parse_any_digits#a853157b 0b24ce05 32768 10dd800000010001801b74857c1385c93b841b748527890182188500018400018010dd851b7484bc938475a10100000132d801bb3484000080000001
=Bytes_parse_digits#83df6be4 a61ca838 32768 10dd8010dd801b7480000101abc38000017200018010dd800000722a3280
=Bytes_parse_digits_u#c137b102 c666e16c 32768 10dd8010dd801b7480000101abc38000018000017810dd803f528010dd780000010001781b74817c1381c93b811b748127890182188100018100010110dd81cb1081724f78000001e78a81000001000078
=Bytes_quick_int#93b3fae6 a5684235 65536 10dd801b7480000001cb108033ef7e1b747e1b747e00010159407e10dd7e3f527e2a327e
=Bytes_trim#62fb3c28 62aef67a 524288 30fd80
=Bytes_trim_end_chars#5fadb8aa 59dc4429 524288 0001801b748054c88057ce80000101000280f08072000080
=Bytes_trim_start_chars#690d4b31 a8cbcff2 524288 0001801b74801b748057ce80000101000280bb346b000080
=Chars_all#29ab549f 0628ae9c 256 000180abc386cb1086cb1086cb1086cb100110dd8610dd8610dd86cb1086cb1001cb1086cb1001cb1086cdcb010001860001860001868e5286000001000080
=Chars_all#d7e6cbae 0628ae9c 256 000180abc387cb1087cb1087cb1087cb100110dd8710dd8710dd87cb1087cb1001cb1087cb1001cb1087cdcb010001870001870001878e5287000001000080
=Deque_clear#19696fcc 00000000 4096 000080
=Deque_empty_slot#c97001c0 be6f706e 8192 93a280f0807700018010dd80000001000080
=Deque_empty_slot#e3c13765 be6f706e 512 93a280f0807c00017f10dd80000001000080
=Deque_full_slot#f7822571 be6f706e 1024 93a280f0807c00017f10dd80000001000080
=Deque_full_slot#fce1e382 be6f706e 2048 93a280f0807a00018010dd80000001000080
=Deque_grow#5214282c e46a2a91 4096 8cdd801b7485bb348471fc801b74803f7e01000080
=Deque_new#a01ee09c 00000000 1024 000080
=Deque_pop_front#40b00248 cf6cf3a7 512 10dd800000012aa680
=Deque_pop_front#c4b55d38 cf6cf3a7 2048 10dd800000012aa680
=Deque_push_back#507de5d6 3afcee39 8192 10dd80585b7dabc38000000187af80
=Deque_push_back#adcd8bd0 3afcee39 512 10dd80585b6cabc38000000187af80
=ListParts_list#c9f674ca 74c37a20 4 00018010dd8b00018010308b10dd8b00018b000080
=List_followed_by#e21de4d0 00000000 4096 000080
=Map_find#878cc5a1 8c3a0502 2048 1b74800001741b7479000278000101bb347800017400007478a58010dd80585b8043af01000180abc301585b0143af0178a501abc30100010100010100000124e780d26080c93b80000101a3b878000101000178000480000080000078825101000101000101000001000001
=Map_find#b3304fc5 8c3a0502 256 1b748000017b1b748000027f000101bb347f00017b00007b78a57f10dd7f585b7f43af0100017fabc301585b0143af0178a501abc30100010100010100000124e77fd26001c93b01000101a3b87f00010100017f00047f00000100007f825101000101000101000001000001
=Map_set#aeede412 ab9f33e2 256 cb10802a32011b748000017b1b748000027f000101bb347f00017b10dd7b0001011b747b00017b78a57f10dd7f585b7f43af0124e77fd26001c93b01000101a3b87f00010100017f10dd7f00010110dd7f1b747f000201c4537f64520100027f00017fa38f780001010001780005800001018cf57f00bd78000180000080000001000001
=Map_set#e1219f4a ab9f33e2 256 cb10802a32011b748000017b1b748000027f000101bb347f00017b10dd7b0001011b747b00017b78a57f10dd7f585b7f43af0124e77fd26001c93b01000101a3b87f00010100017f10dd7f00010110dd7f1b747f000201c4537f64520100027f00017fa38f780001010001780005800001018cf57f00bd78000180000080000001000001
=Slice_all#ce7b913b 6e84096d 65536 0001801b7485cb10857d9785000101000285bb3485000001000080
=Slice_best_simd#1e9a04ea 89691481 4 43af8054c8821b748a6d978acdcb017d978a00028abb3487000189bb348abb3480f080801b748a00028acdcb017d978a00028a00018400018abb348a1b74886d9788cdcb017d9788000288bb3481000188bb34881b74866d9786cdcb017d9786000286bb3481000185bb34861b7486000286cdcb017d978600028600017fbb3486000080
=Slice_best_simd#cfa479a3 89691481 4 43af8054c8821b748a6d978acdcb017d978a00028abb347a00018abb348abb3480f080801b748a00028acdcb017d978a00028a00017c00018abb348a1b74886d9788cdcb017d9788000288bb347c000188bb34881b74866d9786cdcb017d9786000286bb347a000186bb34861b7486000286cdcb017d978600028600017abb3486000080
=Slice_indexes_by_string#6afde002 f5c1bf63 4 0001801b748b10dd8bbb348b0001801b748bbb348b1b748dcb108d33f88b00018b54c88bcb1080b9c4801b748bf5788b00010167cd8b0001800001801b748b5ec98ba03f801b7480cb108033f801000180bb348b0001801b748bbb348b000080
=Slice_insertion_sort_by_shifts#74d23609 f9a80409 256 585b801b7487204b87cdcb017d9787000287f080861b748b5d8e8bcdcb017d978b00028bf0808a000186bb3487000080
=Slice_merge#ed8cbf7b 3778cab7 16 585b80000282ecbf821c09801b74871fce8754c88054c88030fd01c5ef801b748200017f1b74841b74843f7e843f7e7f171680585b7e000080
=Slice_merge_pass#45ea6798 d01e3630 16 585b801b7484821f83cb108286e27f0001820002831b7482585b7f000182000283d7108295b880000283585b7ed71082585b8095b8801b74855cc48546ba802a7e80000101000280000180585b01000180000182bb3483000080
=Slice_permute_in_place#71501300 51bf0d26 4 0001801b748b27908b1b748be7168b000080
=Slice_prefetch#539e05c5 00000000 8192 000080
=Slice_sort_values#0095c8ae 49a2f236 256 cb1080585b80e5a6011b74011216010001011030011b740183b301585b0110dd011b74016d17017d970147800193a2011b74011b740110dd0110dd01000201000101cb0801204b01cdcb017d970100020100010192a301674c010002010002010001010001011b740100010143af0100010100010110dd01585b010001011b7401345001ca7701af4a01000201585b01bb340100010100010146ba010001010001010001011b7401585b011b7401df920110dd01000101ba8a01bb3401000101000101000080
=Str_next_char#c6de41f8 e8b362df 32768 10dd800000741b74803f528075c2011b7401cb10012e1601253e010002010000012a3201
=Str_repeat#9d9cb531 f618b3a3 32768 cb108000007b10dd801b74800000809f7f0195b80100010110dd010001018611010001010001015716011b7401a0f401000101000101000001
=Str_split_lines#8c74f46c 59ceef8d 8 00018010dd8aabc38abb348a00010110dd8a000101cb108af0808a00028ac06d011b7401cb10012e1601253e01000201f0800100018a10dd8a00010100018a00018a10dd8a00018a000080
=Text_add_any_int#d4608b4b bc03e0ef 1024 49ce801375011b7480380e800b6f6d1b746d27890140616db39c6d1b7401bd3f0157bf0136e1011b7401278901e88f01c67301b39c01
=Text_add_int#b94fedba f617a545 32768 cb10801b7480271f80585b77000080
=WordParts_list#fbe7c2b9 1abea02a 256 0001800001841b748810dd8810dd8310dd8310dd83253e83000288bb348710dd8400018054c883bb347d1b747d10dd0110dd0110dd0110dd01253e01000201000101bb340100017dbb34838644845a6483bb34819def8210dd0110dd0110dd01253e01000282000182bb3401000181abc37fbb340100017f00018310dd84000183000080
=add_cell#e222fd5b f94887c0 512 00bd8046ba801886808251012a3201000001
=ascii_prefix_size#0c0b6378 aeaa3175 256 cb108030fd751b74801b748010dd75000101ee00757fbb7f0001801b7488cb108838b901e04088cad980000180a8bc0171fc01ae9201000180bb347c1b7484cb108438b901e040845f7b7c310501f5787c00017abc7f7a70270100010100010110dd80000101000180000080
=build_table#300e99a7 59939b62 16 43af801b748010dd8010dd8000010110dd801b747f585b7d1b748310dd83585b8343af01bb3483585b801b748912e3883f7e8810dd80f43580bb34012a3201
=build_table#3d1d142d 59939b62 16 43af801b748010dd8010dd8000010110dd801b747f585b7d1b748310dd83585b8343af01bb3483585b801b748912e3883f7e8810dd80f43580bb34012a3201
=choose_index#ecc84296 f7564351 2048 277280
=digits_to_ascii#dd655fda 268d4c75 1024 e8a1801b7486719c86000080
=eight_digits#3a62d901 e686137c 1024 0e9c80
=first_index_in_long#f26f7ff3 7cfafb2c 8 f080801b7487bb34871b7491746191000287000101bb3487bb34801b748a74618a00028000010100018010dd80000080bb34011b7401af200138b901e040015f7b01d5e601f57801000001319901
=four_digits_to_ascii#121f4ab4 35a24ced 32768 71f8801b7485719c84000080
=mark_groups#3e1f3289 80daac0d 4 0001801b748b282a8b346d0100028b00018b000080
=mul_div_proper#0a0cea95 480b1aa1 2048 9f7f8095b88000010110dd807e35807d97018676012e16019e6a801140800000019f7f0195b80100010110dd0110dd012b1f01f0800100010100010110dd01000101dbd301585b0110dd01000101f9e901000101000101dee201bb340100010110dd01000101dd7101
=quick_hash_native#e74528df 941ad7cc 4096 b3148065e501320d80ee007f1b7481a47c7f65e57fbb347f6d3f7f65e57f00017fcb107cd2e87c65e57c00017c1b7401d5ee0165e50100010155c50165e50100010100010100017cdf6680cb1001c99c017c998065e5011cd380000080
=skip_back_to#fed523ba 83c4db86 4096 000180cb1080f080801b748ab1178a000280f08001000080
=u64_mul_high#98b4209f 942dc7f2 8192 b97480
=up_to_four_digits#4bbf96c5 61969e46 32768 aa5280
@std/system
=Disk_read_at_yielding_door#f16cd179 94ab10c6 2048 60d780000180000101000101000101000101cb108010dd80cb1080cb108010dd01585b01000101000080
=OpenFile_read#705c398d 2f3177ff 2048 abc3800001801b74801b748012e30110dd01bb3401000001000080000001
=OpenFile_read_once#8a5183dd c48d73f1 2048 cb1080cb1080d19e800000802a32012a32012a32010000012a3201
=Stdin_read_into_door#a25f9309 b530bdd4 2048 14648000018000016f000101000101000101000101cb108010dd801b7480cb108010dd01585b01000101000080
@std/tasks
=Notify_wait_for_item#44b9a09c 17510578 1024 3e8080abc380000080000001000001
=Notify_wait_for_test#449111bc e1ac4a48 1024 3e8080585b015c25800002800000801b7401345001cb1001dbd3015415011b7401064401dbd301e2c301000101585b010002010002013e8001000101585b01f23e015c250100020110dd01a3b80110dd01585b010002010002011b74013e80013e8001585b015c250100000100000100020175c201585b015c250143af013e8001585b015c2501000101000101
=Notify_wait_until#1c203501 226fa55c 1024 abc380000001000080
=Notify_wake_all#6ff9f31a 4f99c18e 1024 2a3280
=is_canceled#cc8bc2ca 4f99c18e 1024 2a3280
=may_wait#7c3f2cee 2f671a1d 1024 1a7080
=task#47a22f36 b9421e97 2 1b748010dd803e807e00017ecb107ea8017eabc301000101000101abc37e00017eabc39210dd92abc39200019200020100010100010100010110dd92585b92000101585b7e00010110dd7e00017e00010110dd7e43af0100017e585b7e000180000001000001000080
@std/time
=TimestampSeconds_where#945704a3 ab021bcf 32768 cb1080cdcb80000080
=Timestamp_format_fixed#a33f9d63 41037b8a 512 4e408000018000010110dd80000180000101fc1380cb1080662b01c92a01d8ad8010dd80000180f3840156df011b7401182e011b68010001010001010001801b740146ba01000101f3840156df011b7401182e011b6801000101000101585b0100010110dd8010dd01000180662b0189c401000080
=Timestamp_of#f2b664c3 cca00c25 512 1b7480cb1080dbd3805415011b7401064401dbd3011b7480cb1080d029808cd101090301bb3401000101040a80
=clamped_timestamp#8dc01d1b 5961852e 512 3e808000018000010110dd800000801b7401000001000001
=date_at#6f695d53 eef6c7fc 512 86a680bb3475f0808010dd80e8fb761b6801a7800100010127897610dd8010dd8010dd8010dd80000101000180a21980
=parse#2fc93e5b d7ecf51a 32768 abc380cf7a80cb1080000180000101000080000001
=parse_digits#dbf0e1cc c2644e8b 32768 bb34801b7485cb10841b7484cb1084cb1084055084000001000001000080
=zoned#6370d4bf 34836cb9 32768 1b7480000001abc380abc3803e808000018000010110dd80000080000001000001000001
@unicode/unicode
=cell_width#91701b51 f7ab4e2a 65536 3e808000008030fd01
=format_table#c05846e3 eee7b587 16 0001801b748f00018f1b7495d15a941b749444e794000185bb3494bb348f0001801b748f00018f1b7495cb10941b74940001941216940001010001942b1f94f0809400010110dd94000194085f941b749410dd94000294a83b933e809475c294000194585b0100019442b994a83b91bb3494bb348f000080
=is_direction_mark#ef99df96 afe25815 32768 10dd8010dd80253e80000080
=is_printable_ascii#80df8249 4f99c18e 65536 2a3280
=shows_nothing#45b2cd27 49b0a584 32768 000180abc3803e8080000080000001

# Speed
crowded_scene.stet takes an hour of 40 tracks at 48 kHz in blocks of 4,800 samples. These times are from a shared AMD EPYC, and vary by a fifth.

| | Listen | Each plan | Render | In all, with six plans |
|-|-|-|-|-|
| Four cores | 1.2 s | 14 ms | 0.11 s | 1.4 s |
| Four cores, without AVX-512 | 2.2 s | 15 ms | 0.12 s | 2.4 s |
| One core | 2.9 s | 22 ms | 0.12 s | 3.2 s |

A plan takes about 12 ms more if the noise has to be evened, and 10 ms more with any mute. With a depth, it takes about four times as long and rendering about ten times, which doubles the whole.

The scene takes 36 MB and each plan's curves take 35 MB, so the peak is about 110 MB beyond the audio if you hold one plan while making the next. A depth can take 40 MB more.

Each group of up to sixteen tracks is heard on its own core, if the blocks are long enough. The answers are the same on any number of cores, and `STET_CORES` limits them. If your program keeps a lot of audio in short lists, try `cores.use_huge_pages()`.

long_scene.stet streams an hour of 48 tracks, and checks that nothing has drifted by its end. The scripts in ../test/ run both.

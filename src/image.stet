// A cartridge's contents, together with the scheme that lays them out.
import ./bus { PageBytes }
import ./scheme { Page, Scheme }

pub data Image { scheme: Scheme, banks: List<PageBytes>, save: PageBytes? }
  where banks.size == scheme.banks, (save is none) == (scheme.save is none)

pub fn Image.bytes(self, page: Page) -> [u8] {
  match page {
    :bank(bank) => @banks[bank]
    :save => @save else panic("only a scheme with a save shows one")
  }
}

pub fn Image.rom(self) -> List<u8> { @banks.flat_map(bank => bank) }

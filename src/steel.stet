// The steel, given by its carbon or as one of the sample grades.
import ./profile { Level, Percent }

pub data Steel { carbon: Level }

// Each has its grade's nominal carbon. A heat's own analysis is better.
table Grade      | label: Str    | carbon: Level {
  sae_1018       | "1018"        | 0.18
  sae_4320       | "4320"        | 0.20
  sae_5120       | "5120"        | 0.20
  sae_8620       | "8620"        | 0.20
  sae_9310       | "9310"        | 0.10
  en_16mncr5     | "16MnCr5"     | 0.16
  en_18crnimo7_6 | "18CrNiMo7-6" | 0.18
}

pub Steel is Shown {
  fn text(self) -> Text { @carbon.text() }
}

pub Steel is FromText {
  misfit = "has to be a sample grade, or a multiple of 0.001 from 0 to 2.11"

  fn read(text: Str) -> Steel? {
    if Grade.all.first_where(grade => grade.label.equals_no_case_ascii(text)) is some(grade) {
      return Steel { carbon: grade.carbon }
    }

    Steel { carbon: try Level.of(try Percent.read(text)) }
  }
}
